175 196 211 197 202 178 196 194 214 202 200 189 188 200 219 172 159 229 224 210 206 194 195 183 209 197 172 193 192 191 229 216 153
208 216 220 212 171 214 202 222 208 178 228 183 217 207 192 167 188 187 198 197 225 207 218 183 194 214 215 211 194 185 227 190 195
224 201 191 213 197 220 198 188 237 219 202 198 180 192 181 213 218 195 193 206 200 208 208 206 210 185 211 170 202 196 206 197 204
173 192 188 205 203 193 192 189 198 207 210 197 184 187 210 184 194 165 213 200 190 196 208 198 203 200 182 174 214 191 216 216 192
190 191 224 200 196 213 187 194 196 203 183 191 202 185 184 206 184 196 211 201 226 198 178 208 208 216 181 199 216 203 216 189 206
200 223 185 217 203 203 200 208 213 238 203 223 208 207 216 198 213 175 193 214 198 225 208 205 254 236 218 207 190 195 212 190 197
188 200 208 208 196 199 248 325 377 401 283 218 201 215 186 198 176 197 210 215 210 220 214 301 363 305 267 244 219 221 203 185 190
221 200 175 198 214 228 327 499 633 565 413 282 204 217 229 212 206 201 188 223 196 202 290 396 495 530 412 292 190 189 180 203 190
207 228 208 188 206 250 347 687 892 842 565 314 242 210 185 201 199 212 226 179 202 208 290 470 682 619 496 336 213 214 208 221 207
167 185 202 196 200 261 350 636 880 733 523 299 210 234 190 210 187 186 202 216 200 224 271 438 582 603 466 304 223 197 202 194 219
199 212 192 208 181 214 320 452 519 524 378 247 188 181 223 193 211 209 187 202 202 191 240 311 398 395 319 248 196 215 204 199 195
204 200 192 209 226 237 243 278 387 321 267 208 206 193 191 199 202 201 201 172 207 190 209 209 267 268 235 208 194 221 190 182 189
200 195 198 204 219 229 198 213 222 239 236 218 197 203 185 199 201 189 201 217 194 205 200 178 222 193 182 207 202 206 205 217 204
215 208 182 202 207 205 201 201 226 210 189 218 205 202 199 165 164 192 217 208 181 212 222 183 191 180 185 171 186 202 202 211 213
194 169 202 200 185 214 191 207 207 222 173 178 193 214 221 195 198 223 194 202 213 210 196 210 198 189 184 205 226 201 199 208 190
199 207 201 213 203 196 209 212 224 183 191 232 202 224 205 192 188 191 215 176 187 206 202 192 192 188 193 226 206 205 212 199 169
220 174 196 209 174 207 188 184 197 191 186 194 209 192 181 194 193 176 200 192 204 199 199 188 211 208 207 206 225 195 189 212 190
193 210 211 220 170 180 184 178 212 211 172 206 216 217 208 181 203 187 197 208 210 202 189 226 194 199 216 201 198 202 186 199 198
197 196 196 219 191 190 200 214 198 212 201 217 200 174 173 221 185 222 209 178 216 190 209 193 183 201 196 199 199 220 185 216 198
182 210 211 211 194 221 215 200 220 182 207 195 197 215 201 197 236 229 174 210 194 189 191 193 211 213 214 222 208 214 224 193 190
205 196 207 224 179 225 210 232 302 244 219 224 201 195 201 184 200 199 192 205 204 205 238 259 281 253 220 186 190 192 200 193 197
228 202 211 211 214 213 225 252 358 398 330 241 229 233 188 195 208 166 197 201 215 195 307 379 461 382 312 234 230 206 216 182 223
216 198 188 209 195 203 260 349 450 489 411 297 253 194 200 209 189 174 212 213 192 279 370 548 695 589 392 294 190 230 182 191 220
189 193 213 194 210 199 270 340 472 510 371 298 209 189 221 194 182 189 192 200 211 231 392 639 817 676 415 270 216 185 183 178 211
200 213 200 203 230 207 233 293 351 365 315 247 227 208 209 197 215 219 200 184 204 220 330 508 586 549 357 218 203 193 197 190 210
211 214 199 189 178 196 204 219 238 263 251 238 212 203 199 179 213 215 181 207 213 228 259 321 350 349 264 201 204 178 197 174 199
169 183 216 175 219 193 194 211 213 231 210 187 212 204 192 198 209 192 224 220 191 206 229 241 254 229 198 227 186 181 228 200 214
199 203 193 200 232 202 214 198 209 207 198 213 196 193 189 195 218 218 192 205 219 183 166 181 226 162 213 190 196 193 169 208 211
169 205 209 194 187 184 196 198 173 215 196 233 202 186 201 210 214 186 207 187 192 190 209 214 205 216 195 207 190 228 220 180 203
215 196 192 181 215 208 198 183 199 173 211 226 202 207 188 201 176 194 204 205 233 185 219 222 213 197 221 194 222 188 161 204 214
216 188 205 204 194 196 214 207 196 216 179 202 217 228 222 212 187 208 188 193 163 208 185 190 198 234 194 190 211 198 233 189 204
