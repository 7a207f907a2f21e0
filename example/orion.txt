201 219 189 217 200 201 233 209 207 220 226 211 221 199 209 209 196 195 194 215 217 216 223 203 223 229 237 214 222 199 222 198 210 250 200 247 241 232 245 247 256 237 233 234 229 244 234 264
174 185 188 173 231 171 202 199 232 180 226 200 210 203 223 198 215 222 245 183 243 235 215 228 217 250 229 224 225 226 227 218 263 204 179 233 234 243 235 237 245 256 235 237 274 253 231 284
211 193 185 207 192 190 187 200 224 203 189 221 213 225 232 213 214 216 201 229 240 224 218 219 212 213 220 214 221 205 235 232 214 198 234 252 225 230 229 249 226 256 237 257 245 241 223 236
196 210 205 193 210 219 204 201 203 221 218 198 217 206 203 233 228 206 219 226 211 219 232 196 229 236 234 207 233 216 239 240 235 221 225 248 222 245 246 235 277 242 275 212 209 260 256 242
199 174 193 188 201 218 209 219 209 212 216 208 231 200 242 201 232 206 242 221 226 232 213 207 194 243 216 218 228 259 204 235 226 241 206 229 249 262 265 228 242 240 221 221 256 249 244 266
186 208 202 202 211 210 225 265 335 285 261 228 208 225 201 232 204 210 223 231 233 234 219 209 232 230 212 242 231 215 237 211 219 239 210 236 219 264 260 278 235 241 257 250 215 259 260 241
220 186 201 219 223 233 254 400 619 525 359 224 231 225 222 215 217 213 224 223 227 215 250 227 245 245 213 202 247 223 231 227 234 215 233 231 259 296 474 480 332 262 247 253 244 267 246 231
190 212 193 215 220 234 367 697 1070 941 522 255 211 198 193 217 223 212 238 233 235 212 200 231 229 236 232 246 224 239 216 196 225 256 209 260 301 559 951 1008 623 352 264 257 232 269 276 285
181 203 176 208 214 209 328 742 1153 988 553 244 210 216 216 238 199 184 225 210 224 232 231 245 244 200 225 257 222 244 229 225 256 249 231 264 336 756 1428 1480 872 428 271 265 259 241 238 245
197 222 225 222 210 213 303 483 709 597 389 274 201 191 212 239 237 212 211 217 206 222 218 201 215 221 213 210 242 258 226 225 240 230 223 269 319 655 1154 1214 772 396 285 255 245 225 245 232
199 215 205 200 193 208 229 267 331 340 233 215 196 236 223 223 222 221 222 196 224 230 201 235 234 202 219 222 220 235 211 228 235 244 235 236 289 374 642 639 432 292 221 212 239 233 258 233
182 187 226 203 195 191 193 215 232 242 234 216 203 200 180 200 222 212 223 199 233 225 223 229 191 217 213 254 225 221 243 215 254 222 233 222 257 237 327 307 285 235 247 246 253 250 256 263
194 184 184 213 199 220 207 193 222 238 208 197 200 226 205 209 226 217 220 211 211 223 224 232 217 230 233 228 237 244 233 232 217 238 233 230 224 250 286 254 246 249 233 244 234 235 250 251
198 190 206 188 215 200 206 218 216 190 206 216 196 178 213 214 222 218 220 223 240 228 230 218 242 223 237 195 232 228 223 251 238 231 226 264 248 247 227 260 249 237 240 218 254 228 259 240
191 206 205 187 203 214 202 188 205 195 202 212 211 210 190 220 213 211 220 247 201 199 239 221 253 214 220 240 242 236 237 229 225 230 253 246 236 242 251 257 238 240 247 283 248 265 222 260
180 186 193 201 207 210 209 201 245 215 220 240 226 221 219 242 200 203 220 189 210 247 249 290 296 235 237 218 212 225 229 225 222 247 251 243 235 221 225 222 243 255 256 243 238 248 248 256
221 191 231 173 179 184 191 204 238 199 226 206 214 198 247 214 207 250 221 225 222 238 308 429 453 324 245 245 214 250 230 218 242 241 229 238 251 258 225 199 271 237 236 250 237 261 227 244
182 222 199 219 224 188 203 217 209 207 222 224 203 211 223 218 218 201 244 216 231 269 406 568 523 381 280 237 239 236 230 258 222 239 250 239 220 220 262 224 240 249 243 216 215 243 234 243
201 203 183 179 217 196 189 178 216 191 195 220 216 221 196 173 202 213 208 232 231 244 381 497 472 366 228 246 245 198 227 229 215 224 222 236 227 204 256 253 227 255 273 219 238 237 255 242
180 219 197 213 237 194 200 220 206 217 210 252 221 218 216 221 192 213 229 201 223 236 274 381 342 279 225 230 224 228 233 269 252 259 255 278 226 217 241 243 241 231 253 270 247 241 265 242
195 206 170 230 203 212 211 213 189 235 218 215 258 195 225 214 194 246 195 221 219 227 220 267 249 215 210 231 211 236 235 222 203 213 240 227 265 230 244 250 242 246 258 241 249 239 278 250
212 159 195 187 205 199 191 203 220 225 202 226 203 222 202 230 250 213 236 198 211 261 222 233 202 226 215 245 220 268 213 236 202 227 253 233 216 245 253 246 255 219 270 254 211 274 239 255
172 192 176 215 201 192 201 223 197 217 193 187 205 209 217 229 210 212 229 225 219 225 189 215 200 220 240 202 242 221 227 224 243 223 202 240 234 247 247 220 243 243 241 245 249 236 244 262
185 200 188 188 198 208 228 204 222 217 211 166 214 214 199 217 238 200 210 232 193 206 226 237 242 236 261 233 208 226 239 237 203 239 222 232 258 234 228 237 230 273 255 257 233 235 250 213
214 183 203 208 193 210 216 236 218 242 222 210 225 205 216 224 233 221 196 238 223 217 210 232 229 235 224 250 224 235 233 247 222 228 231 225 226 219 251 263 225 253 224 230 239 247 253 217
181 202 198 233 200 196 226 181 219 314 246 229 213 200 212 196 230 228 228 205 191 214 206 229 200 211 228 233 229 210 220 261 246 220 263 234 240 235 275 249 241 227 222 246 244 269 232 241
214 212 192 224 211 219 221 283 384 483 444 298 232 231 217 221 184 209 230 206 216 224 220 236 231 222 242 221 217 234 239 229 216 225 238 252 295 308 325 258 278 258 242 232 203 256 234 271
211 219 200 220 184 228 228 324 622 823 704 381 227 211 211 218 226 235 224 243 183 220 236 203 221 228 203 218 237 224 253 267 231 216 236 247 314 486 545 427 316 267 249 237 250 245 249 232
156 213 193 196 204 206 228 396 698 955 745 421 259 216 219 201 221 202 211 208 223 237 226 210 226 240 237 234 211 221 220 224 235 234 232 281 404 679 795 547 329 235 227 241 242 250 251 229
226 220 185 193 197 209 230 299 431 704 550 347 223 217 228 208 233 218 241 220 242 197 243 230 218 241 222 239 242 245 263 252 270 244 240 274 394 598 724 508 326 250 234 226 246 245 267 257
213 194 198 185 192 216 208 231 279 358 301 264 218 227 200 195 232 213 222 232 230 225 205 214 227 236 235 233 216 229 245 218 223 247 260 255 305 388 445 353 282 258 249 263 228 225 267 263
186 203 187 203 208 219 193 192 228 221 244 199 204 173 230 234 222 213 188 199 212 250 240 230 256 254 242 215 222 244 240 226 269 237 228 252 264 272 314 285 249 253 252 239 255 237 242 257
183 196 188 213 196 231 228 198 211 205 211 221 234 245 241 197 209 214 213 221 230 218 239 348 373 375 262 257 254 249 219 239 220 216 234 243 235 239 253 232 248 253 252 252 229 241 239 258
176 203 180 212 197 206 219 231 194 211 182 208 202 223 213 217 200 212 202 219 198 236 309 499 620 547 359 276 230 235 202 224 250 207 239 234 231 242 239 222 239 213 265 243 258 231 275 263
205 204 208 193 202 202 212 229 225 213 219 207 205 190 196 198 215 215 225 236 231 233 304 508 715 588 353 255 247 248 239 202 230 244 251 263 222 243 214 236 234 254 245 216 242 251 269 236
188 193 217 199 205 211 194 223 185 235 201 198 201 196 201 203 199 215 223 211 223 218 285 409 512 481 326 238 229 237 212 223 242 233 246 272 217 243 232 261 249 220 259 243 239 245 249 234
