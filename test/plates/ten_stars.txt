183 206 215 194 182 201 209 218 185 184 213 210 225 218 203 201 242 201 194 189 207 208 202 206 211 217 224 211 183 219 188 207 188 210 199 214 259 210 224 192 208 222 211 218 215 199 222 202 242 207 225 215 230 207 231 215 235 226 219 206 229 225 243 213 227 227 224 223 223 212 206 215
208 222 214 216 212 211 204 213 228 198 193 231 207 218 217 188 240 231 208 216 208 194 205 212 223 218 209 228 197 220 225 205 184 197 214 218 233 197 211 221 210 178 224 247 228 200 208 217 251 224 217 238 214 243 206 210 227 238 227 222 191 208 210 211 228 215 231 221 215 222 227 234
193 197 181 224 222 199 195 185 205 206 234 207 193 169 224 207 182 208 182 256 222 215 204 176 205 185 216 177 195 226 233 192 187 223 223 196 201 201 194 202 230 222 243 212 211 199 212 195 188 225 236 228 235 220 206 218 211 201 192 196 218 221 212 240 222 228 238 208 191 232 211 241
205 215 211 171 211 192 191 196 213 215 217 180 195 170 203 213 194 209 209 220 194 194 196 232 223 206 211 210 211 206 204 191 200 234 218 212 208 212 217 202 215 216 202 201 199 198 227 180 210 206 206 217 232 217 214 207 215 231 212 201 199 202 198 235 224 216 241 210 232 233 198 198
187 213 219 184 216 196 196 194 198 178 189 186 211 234 243 200 180 199 192 234 214 196 220 215 184 200 204 208 210 204 212 201 197 233 218 222 192 211 224 193 228 207 218 211 216 231 208 237 203 201 225 200 210 229 234 190 224 245 235 214 209 214 202 215 216 217 237 217 199 236 205 215
198 195 186 197 232 193 200 220 221 227 227 180 192 206 211 223 212 202 206 203 210 216 202 195 195 223 226 222 221 221 209 219 195 214 224 267 244 230 222 232 201 199 225 197 220 205 212 187 225 207 202 246 226 267 222 211 218 241 217 225 227 207 222 212 201 232 230 221 207 191 228 220
176 199 179 201 203 207 208 222 242 295 281 239 217 214 228 168 211 202 238 219 182 212 199 221 192 206 206 207 200 182 216 224 213 226 327 427 399 304 256 198 204 185 202 202 199 203 240 211 213 247 214 190 222 202 240 198 208 194 220 208 234 240 232 243 235 221 206 204 224 256 214 210
190 185 187 198 222 202 206 246 439 596 520 339 240 223 213 207 200 210 205 237 190 201 225 203 228 207 210 203 188 195 241 220 230 302 490 721 657 426 282 214 193 209 205 222 203 198 209 237 214 217 215 220 229 236 192 237 217 213 260 253 371 424 351 292 245 219 185 215 218 204 248 218
194 196 190 190 203 208 217 347 647 1034 894 532 264 206 208 187 240 205 204 195 229 226 211 187 200 216 200 191 191 198 209 201 224 352 577 771 772 480 276 236 208 208 207 211 232 225 194 208 203 227 218 228 215 188 223 220 224 200 241 339 611 880 763 427 241 188 212 237 220 187 208 228
224 217 206 204 186 197 222 344 717 1060 976 582 297 220 201 183 203 213 191 224 201 212 202 189 237 191 221 200 212 197 203 223 247 255 416 605 544 393 241 226 219 230 218 195 223 197 225 236 223 207 232 218 197 211 237 212 219 216 231 449 972 1405 1180 576 331 241 236 239 214 212 226 246
176 197 190 209 222 198 197 289 480 643 646 384 259 190 220 184 220 179 225 200 184 203 211 193 200 211 205 164 202 215 213 224 202 268 290 337 344 282 227 204 227 218 185 197 220 215 218 223 217 238 206 209 220 227 228 238 210 238 263 422 910 1398 1151 592 262 218 210 221 255 232 226 207
183 197 194 244 195 193 222 228 263 364 318 237 221 212 199 214 217 192 176 171 204 224 221 227 234 208 223 186 218 214 208 203 194 215 240 225 238 210 217 197 218 209 217 204 196 209 229 237 210 226 226 221 193 221 202 234 228 228 197 339 571 718 682 406 257 213 205 214 266 224 224 212
191 192 188 213 197 214 186 219 214 233 219 198 223 198 202 192 208 200 209 211 196 186 213 220 217 191 217 214 212 215 204 212 223 203 190 211 215 185 202 220 210 214 194 226 239 211 203 197 227 216 203 233 227 225 190 215 226 199 236 268 320 339 316 281 244 239 238 219 214 193 233 255
193 194 210 206 182 191 186 231 193 216 232 231 224 227 187 200 194 201 243 182 214 189 226 226 200 237 209 227 213 201 203 208 219 212 244 208 204 201 200 191 198 226 213 210 218 229 223 225 206 211 204 214 204 210 214 213 213 210 237 216 214 239 216 209 222 195 172 224 236 196 208 230
172 188 184 198 173 214 200 206 198 173 201 184 204 192 200 201 216 216 191 205 227 213 196 205 202 221 208 214 240 189 194 184 187 222 214 234 182 198 232 227 225 225 213 213 214 226 211 219 236 198 204 224 212 214 247 223 211 233 255 202 209 221 210 251 227 214 227 208 211 222 256 188
206 219 211 228 208 204 200 190 226 186 201 196 192 172 199 206 207 217 203 197 210 216 194 185 192 223 222 195 210 221 228 200 206 230 245 233 194 218 207 211 202 205 212 239 223 220 214 203 211 233 227 244 219 216 192 222 191 240 208 218 198 211 205 236 223 202 191 219 213 204 230 219
202 192 193 194 178 210 208 178 204 219 206 222 200 204 186 192 179 192 209 213 223 208 192 213 205 233 236 222 192 201 212 199 217 220 222 214 198 199 210 231 235 227 218 223 225 232 226 192 228 220 208 223 220 215 191 218 225 216 194 224 229 221 225 214 209 227 215 223 269 231 223 197
201 211 191 198 169 209 193 212 222 200 217 207 201 200 192 223 217 191 217 195 184 224 188 224 210 220 215 225 213 217 213 225 204 225 232 210 217 204 207 215 207 199 212 216 218 224 188 235 212 203 210 222 228 211 219 193 219 215 211 231 244 234 207 242 214 219 211 227 229 223 218 219
194 214 193 199 198 191 199 181 208 210 199 225 192 212 211 197 201 218 206 210 226 209 183 196 219 206 192 180 213 230 191 178 217 202 206 206 198 217 225 217 204 227 211 221 200 223 225 233 215 221 207 228 227 232 211 199 216 214 207 227 232 224 235 225 205 211 215 230 234 223 236 209
198 221 207 216 175 178 190 216 225 194 189 189 191 212 200 231 215 195 209 204 217 219 202 220 215 206 211 218 204 199 227 209 201 217 189 211 191 205 186 201 225 210 195 238 204 235 206 193 241 209 226 233 197 217 208 225 217 199 218 229 214 227 211 218 224 222 238 234 233 231 223 204
215 225 204 197 201 218 206 189 200 192 200 191 191 225 219 182 191 199 200 186 219 184 216 217 202 198 209 210 179 191 217 208 204 196 200 200 251 193 233 219 215 215 207 236 221 213 212 217 198 210 206 224 224 189 213 231 198 200 232 216 212 201 221 211 222 226 230 216 213 221 220 224
193 197 193 193 203 218 194 210 207 204 213 196 212 208 156 210 213 233 191 207 211 193 224 213 196 191 202 242 239 174 183 219 208 201 219 212 215 215 196 231 206 229 223 214 215 213 188 210 221 192 194 231 227 194 223 216 231 213 214 207 221 217 209 214 208 229 205 198 206 237 214 231
210 193 211 208 201 192 201 184 199 195 209 208 195 216 221 206 194 212 171 198 214 235 196 229 240 234 174 224 211 223 207 201 206 232 223 209 220 227 221 211 203 202 206 205 190 193 227 198 195 214 236 234 210 201 208 203 209 224 202 206 214 218 207 207 203 208 228 217 175 230 220 208
196 158 177 217 231 232 191 203 213 185 228 193 209 188 209 204 220 189 205 232 191 215 216 201 204 228 224 216 212 192 210 235 225 193 198 258 307 278 239 224 226 215 231 192 220 220 192 232 191 194 254 235 221 236 233 200 224 238 215 219 211 229 210 210 201 206 223 227 216 207 228 227
218 193 195 208 223 201 201 189 197 216 215 219 180 216 191 213 171 204 193 228 223 256 229 252 205 236 201 194 221 203 208 190 208 251 430 943 1269 1180 599 325 217 203 206 217 222 207 202 221 227 190 203 210 244 235 228 224 200 234 211 206 247 197 239 222 205 222 208 226 222 223 282 223
214 200 210 183 186 154 216 209 185 215 212 246 207 217 213 216 204 199 218 243 255 318 339 306 222 185 220 219 237 212 238 200 245 464 1649 4756 7570 6243 2713 796 290 229 217 217 201 213 216 204 213 229 246 266 221 217 221 211 222 210 235 214 201 230 244 190 217 221 238 263 285 313 347 293
207 202 189 236 184 180 216 206 212 208 227 224 196 218 187 180 222 199 180 249 355 531 518 354 239 225 195 210 194 215 235 221 300 1047 5017 15131 20000 19746 8419 2053 403 225 213 196 228 214 216 215 193 238 308 368 290 253 205 204 210 233 193 215 224 220 218 231 224 205 238 266 419 628 628 419
206 189 190 225 206 182 224 211 221 209 172 193 202 202 226 195 203 205 211 242 379 525 596 400 263 199 208 194 194 214 218 223 330 1588 8603 20000 20000 20000 14260 3304 539 268 183 201 217 228 187 210 258 336 436 492 372 279 210 187 194 218 198 234 237 233 228 236 223 234 241 327 522 791 745 507
207 189 187 193 214 200 198 192 201 226 193 198 228 214 188 220 187 214 173 224 347 434 432 332 241 205 198 234 230 214 192 206 311 1450 7592 20000 20000 20000 12501 2868 527 248 207 208 215 194 241 197 231 302 489 499 391 308 225 206 217 220 206 215 215 229 230 231 218 232 228 317 497 693 706 409
186 189 199 183 184 175 204 191 234 214 187 222 205 219 188 221 221 199 195 211 251 326 316 271 215 204 213 204 202 206 221 211 262 756 3482 10248 16350 13348 5890 1427 371 200 207 212 204 212 200 213 217 271 343 359 311 250 203 219 235 214 226 227 206 238 256 204 251 209 247 224 355 429 387 300
185 188 206 198 166 197 209 203 227 177 207 204 214 185 186 202 206 179 211 208 224 181 227 201 202 219 232 210 207 228 196 208 213 322 986 2676 3973 3314 1515 523 247 201 214 234 212 231 213 244 222 241 249 276 241 203 222 199 239 229 218 228 180 241 209 229 257 196 215 233 252 238 248 265
192 208 181 188 175 205 218 204 199 206 210 199 212 232 236 196 187 233 220 224 215 204 222 224 225 192 223 203 203 214 204 243 219 230 300 503 659 598 386 260 198 208 214 195 219 212 215 220 206 240 236 214 227 228 205 211 227 179 198 223 227 205 232 252 222 219 221 206 232 229 237 245
201 203 205 226 181 202 193 204 214 204 214 206 194 195 185 208 199 217 219 193 191 215 194 210 216 202 234 197 215 203 167 207 208 220 214 218 231 230 233 210 230 225 202 228 180 214 200 213 232 215 213 235 205 204 231 226 196 220 229 215 212 220 222 209 232 196 219 252 205 221 187 209
184 201 194 227 188 201 205 211 215 181 235 199 193 180 198 179 208 197 210 195 207 239 224 209 193 229 183 188 227 200 229 218 241 236 219 202 221 232 214 170 207 207 212 208 230 195 220 185 183 200 204 202 205 225 225 218 220 207 203 197 212 202 214 230 227 239 206 187 204 250 231 215
219 194 224 195 195 211 186 200 230 209 187 200 203 193 210 222 205 218 210 208 195 220 226 200 195 215 209 224 216 207 189 218 211 192 189 184 220 205 163 199 203 211 213 208 224 228 211 237 213 202 217 194 211 200 210 219 181 223 221 214 229 223 213 204 230 231 198 209 203 233 212 203
221 207 204 204 199 202 214 208 196 204 230 195 185 205 188 242 214 213 211 234 191 205 182 225 206 233 204 193 198 220 197 213 199 199 202 234 195 216 223 201 190 234 238 209 195 226 213 202 209 179 203 197 196 224 220 241 177 207 205 237 233 220 220 207 211 213 182 248 231 252 239 229
212 176 186 213 196 178 201 183 202 225 186 197 211 203 207 192 200 170 203 224 189 203 217 224 224 194 201 233 201 213 196 199 166 202 178 195 196 231 222 217 204 191 219 200 211 227 211 213 199 230 223 225 239 191 216 226 221 221 224 194 216 235 217 216 232 193 225 243 216 208 229 214
188 202 176 210 184 193 212 201 206 222 225 233 195 217 180 216 223 194 212 218 203 197 228 187 209 221 211 231 230 215 235 220 191 205 214 213 185 245 188 195 218 215 235 216 218 224 203 195 207 229 210 234 207 227 216 229 217 220 210 236 217 225 228 205 206 219 239 204 205 206 215 205
188 208 185 200 184 198 209 173 203 206 202 207 209 185 202 214 223 185 196 186 205 190 192 218 240 177 232 194 218 214 227 206 197 209 222 197 217 211 214 212 221 224 208 207 181 200 191 224 198 204 223 230 233 203 220 232 204 213 199 208 228 219 213 210 242 231 201 252 214 218 213 213
209 179 201 196 226 207 208 209 211 204 168 209 199 214 208 196 192 190 209 204 193 201 211 197 205 199 170 209 209 220 228 199 218 214 211 222 223 192 233 209 202 202 209 196 229 220 200 226 218 216 229 214 212 223 189 199 224 233 192 218 208 214 227 241 245 233 229 222 192 226 203 204
202 178 226 209 206 208 205 203 212 193 207 206 215 188 208 203 214 213 208 212 212 226 211 215 194 204 219 223 194 208 205 210 202 204 209 212 226 199 197 223 219 209 196 228 197 230 217 212 212 227 215 190 205 184 222 230 232 197 249 245 216 189 206 234 250 211 192 206 249 221 200 190
209 212 194 198 202 197 194 194 194 220 209 218 230 171 203 218 202 196 211 198 194 202 207 207 220 208 201 252 205 205 207 199 187 213 231 184 200 217 201 219 211 196 209 205 221 176 220 233 216 218 207 220 213 197 199 182 223 220 233 222 228 199 191 210 214 225 218 217 221 224 224 226
193 199 180 185 197 207 191 182 216 191 180 191 188 169 199 229 194 193 222 207 204 226 189 206 214 210 191 195 234 207 205 225 184 211 187 234 198 213 198 213 216 212 208 216 210 206 223 226 194 200 203 219 195 239 217 219 230 206 223 226 242 208 242 229 223 235 216 217 233 215 237 242
203 203 191 188 222 187 203 207 192 202 214 260 223 228 234 219 224 199 196 226 227 192 223 211 219 221 235 199 209 227 205 218 214 203 235 256 218 193 205 213 219 217 220 198 205 203 208 221 234 212 231 232 199 204 219 197 245 190 205 250 248 275 228 242 212 231 235 198 208 195 205 235
200 213 221 216 212 196 197 209 229 278 336 343 288 256 213 234 195 218 209 217 196 212 206 203 191 188 203 216 213 213 214 194 256 315 382 375 313 236 190 243 191 238 225 199 232 232 230 224 220 218 208 220 235 215 246 194 218 199 213 310 392 400 306 246 200 218 213 202 227 194 228 226
208 203 212 198 186 207 192 203 246 362 617 609 493 284 242 222 215 210 208 187 199 193 197 206 196 210 205 202 215 216 191 218 345 506 758 688 475 298 228 211 213 185 222 209 220 220 217 245 228 206 225 225 217 237 211 192 202 230 250 414 578 653 448 271 221 217 234 224 218 224 235 229
225 191 213 203 193 211 215 225 276 464 826 920 661 334 227 229 206 199 210 217 209 183 201 222 197 220 211 197 220 179 181 205 345 642 1025 952 575 293 218 227 224 194 222 243 225 200 225 218 210 229 233 208 218 211 217 240 212 233 277 439 643 719 463 308 230 223 214 208 206 221 220 226
197 212 203 203 198 202 212 199 238 441 721 783 551 286 207 206 205 188 213 179 224 192 199 193 189 204 181 204 211 205 210 203 275 517 851 791 449 309 230 228 227 232 189 215 203 242 224 215 211 185 217 204 236 227 216 211 234 214 267 351 479 512 410 239 237 231 217 242 231 229 207 230
183 208 231 189 223 187 203 215 204 306 403 436 364 247 217 206 211 228 208 202 207 217 214 177 207 214 245 200 205 193 209 190 235 343 421 432 309 258 239 243 215 222 247 204 238 201 230 192 209 212 212 188 218 212 238 225 186 221 244 256 288 282 261 219 218 215 239 206 226 205 226 237
192 184 202 202 193 208 203 213 188 236 270 245 266 217 188 190 195 196 202 210 204 202 193 178 198 190 221 174 225 168 207 211 202 223 274 240 232 218 222 194 231 210 228 193 229 213 226 205 227 216 188 252 206 223 214 210 212 231 233 238 207 245 204 256 226 237 220 223 210 251 217 238
189 199 196 200 194 211 212 180 197 187 224 192 214 208 204 177 229 203 216 221 192 193 232 235 196 207 222 206 228 218 208 220 204 232 206 235 250 187 237 191 211 239 229 223 219 217 221 212 211 197 241 215 244 227 223 201 213 218 216 214 186 214 216 212 215 197 208 242 207 213 209 219
193 229 186 221 195 208 238 202 203 163 199 201 206 208 189 192 216 202 206 216 208 209 192 207 183 234 197 233 202 207 228 213 213 207 207 201 200 186 210 201 233 244 241 196 209 212 192 238 226 220 244 223 212 221 210 224 198 225 214 212 213 217 194 229 217 247 220 235 221 219 204 215
192 167 197 191 206 217 198 220 221 214 199 206 228 227 221 181 173 231 217 226 215 203 214 207 230 221 195 198 224 222 214 215 192 198 219 185 219 220 222 225 241 217 202 189 181 216 228 190 218 205 212 219 217 199 228 215 190 229 242 213 243 196 216 239 240 228 237 215 232 236 236 228
213 207 210 180 211 189 197 204 207 185 196 208 199 205 208 208 198 209 215 188 218 193 213 217 217 191 195 192 218 212 184 221 228 203 210 215 197 206 220 208 213 215 239 218 219 207 233 216 215 235 236 202 212 236 210 241 215 247 204 190 197 249 209 213 211 209 223 223 212 214 242 236
215 219 199 214 225 191 222 168 176 183 189 190 197 216 194 200 187 183 204 196 220 209 181 218 191 202 193 197 200 192 199 206 221 221 237 188 206 229 196 210 223 235 222 218 211 223 216 220 206 213 203 200 204 204 207 209 195 222 223 241 184 198 205 206 221 207 209 231 218 197 236 255
216 198 220 200 197 206 221 204 199 183 206 188 203 184 192 191 196 189 224 217 202 192 223 204 216 222 202 215 215 203 207 201 161 205 235 226 251 213 225 203 202 200 220 225 186 224 228 226 196 218 220 196 199 249 207 210 189 208 238 224 206 219 224 228 205 225 210 213 208 209 229 196
