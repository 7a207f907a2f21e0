233 191 206 202 212 180 194 189 185 188 193 196 187 206 192 155 217 194 189 204 203 201 188 203 178 220 182 197 200 203 197 207 149 197 196 192 220 184 197 169 202 175 176 232
208 198 201 178 183 204 168 202 173 200 182 223 213 191 171 187 197 184 202 212 197 192 209 194 210 194 221 194 183 200 189 185 196 209 167 198 196 196 210 179 208 195 200 195
194 191 204 229 214 211 206 192 207 228 180 210 213 203 210 219 231 218 223 204 211 201 203 192 209 220 197 203 208 199 213 203 183 185 210 208 215 203 202 177 219 186 214 183
190 202 193 190 212 209 205 195 188 193 192 199 211 197 188 191 218 202 203 204 208 202 217 211 160 198 242 182 202 215 200 219 182 182 197 189 185 208 204 200 194 204 198 190
207 205 201 210 184 198 193 222 213 235 224 195 185 207 196 198 185 209 203 206 204 187 168 196 191 193 214 199 221 203 210 207 211 182 216 203 187 209 205 218 210 205 177 224
221 211 207 217 188 211 208 211 252 246 243 217 178 172 199 197 187 179 197 184 190 212 203 189 184 197 225 193 224 189 197 210 189 203 188 223 229 197 204 194 169 239 209 212
205 202 234 174 196 199 229 326 384 347 256 223 215 212 223 193 214 210 198 189 212 190 196 186 225 199 193 196 197 201 176 184 209 228 231 290 272 203 204 186 212 197 199 179
202 172 203 219 184 222 293 440 653 572 351 204 188 179 234 204 198 181 224 184 221 215 201 191 199 181 209 224 213 215 190 205 191 234 366 541 468 325 200 206 187 180 179 202
194 210 197 200 222 222 288 493 662 573 357 213 209 194 207 212 188 203 218 201 213 197 187 197 173 210 193 219 183 202 205 198 214 254 425 627 619 385 251 200 191 190 173 195
206 181 196 210 190 208 233 386 474 437 281 230 200 205 192 202 189 204 225 180 181 207 211 195 208 206 208 220 191 209 203 191 215 233 371 603 525 396 254 197 188 168 199 176
223 176 201 161 195 221 204 224 257 263 238 202 171 204 214 233 202 202 192 211 225 186 201 185 190 197 207 188 196 220 207 210 209 219 289 363 342 283 215 215 200 210 190 192
183 217 207 203 209 188 203 197 181 204 190 221 189 191 214 200 181 203 189 225 185 189 160 190 227 198 186 204 196 199 236 229 224 229 203 200 240 219 204 199 210 208 204 207
197 195 220 196 229 209 201 217 193 198 195 200 210 230 208 185 188 174 210 213 205 205 208 206 209 203 186 214 219 176 197 184 207 196 222 219 196 194 192 208 186 206 180 215
207 183 189 202 204 159 203 222 193 180 218 203 203 209 182 190 184 183 195 185 223 208 213 176 197 198 202 206 188 187 214 233 230 196 189 203 207 226 197 189 215 189 187 208
197 185 196 194 197 189 208 195 191 215 187 211 208 196 203 178 203 185 188 204 193 209 215 220 207 215 189 195 209 217 206 192 185 186 216 186 197 209 206 190 229 202 204 212
195 210 198 187 186 205 201 198 193 196 211 216 196 204 173 184 190 187 210 175 232 268 301 230 217 223 213 187 195 184 201 210 219 208 213 215 188 210 214 197 186 202 202 210
174 195 229 218 198 196 196 186 194 199 183 199 204 182 194 178 201 203 195 221 302 426 416 334 218 178 215 211 218 211 193 203 192 219 166 206 192 210 217 191 219 215 178 226
183 181 213 190 203 199 185 223 221 201 222 200 204 196 181 195 186 206 206 229 397 606 703 453 269 200 204 198 201 225 211 191 206 196 196 197 201 209 214 201 189 200 197 196
183 198 174 218 210 211 187 203 218 197 185 198 168 213 206 181 210 216 213 245 390 576 661 440 259 205 186 206 190 205 205 223 225 192 198 198 191 226 218 197 180 191 200 222
182 221 180 205 184 194 166 208 200 185 170 199 200 179 207 198 184 189 167 227 291 369 373 294 228 192 204 188 213 217 191 188 158 200 205 186 216 190 183 211 206 171 190 182
197 202 193 202 213 195 182 186 212 224 197 205 188 192 213 193 202 202 217 207 216 235 237 242 238 178 214 186 191 195 194 194 191 225 179 191 189 202 182 200 201 227 209 199
201 226 198 190 191 195 212 186 192 199 187 209 194 207 207 221 224 188 181 184 209 212 205 202 222 212 203 209 179 216 229 202 194 217 193 201 208 198 210 173 166 210 207 203
194 201 206 184 204 189 229 205 204 214 213 213 191 202 212 203 202 192 203 219 183 181 183 178 218 226 207 201 219 215 168 199 234 195 190 191 222 194 206 217 203 200 185 183
215 182 215 218 221 197 188 201 218 208 207 198 213 173 184 222 207 210 173 188 194 199 217 192 202 190 197 205 206 214 182 211 206 189 219 191 195 208 220 194 221 206 189 210
201 190 198 218 205 197 212 181 210 220 185 185 188 197 190 200 186 204 208 206 192 212 178 191 199 218 195 209 223 228 224 189 204 209 213 212 201 202 181 210 205 192 225 200
191 208 206 209 199 211 204 225 220 205 195 211 214 180 209 199 204 189 185 192 189 194 202 201 226 187 194 202 209 186 180 204 208 221 241 216 240 206 230 195 170 199 203 205
203 193 177 198 196 192 211 240 261 288 241 211 225 200 208 171 217 193 208 185 200 211 200 203 190 190 204 198 202 191 195 212 232 253 334 382 327 238 221 198 187 174 212 204
191 205 184 214 215 220 225 360 506 544 334 259 224 197 213 202 220 197 201 184 229 189 186 188 201 201 206 222 214 180 203 200 239 339 566 617 496 263 229 214 190 182 191 205
223 180 196 183 211 208 248 419 645 706 445 258 209 200 218 195 193 191 190 173 202 207 203 190 213 210 204 209 199 206 208 187 224 344 596 610 499 290 211 207 180 203 190 192
219 196 215 200 196 199 214 348 535 588 405 264 194 190 205 207 185 215 191 204 194 210 212 214 188 202 231 200 207 202 193 226 241 279 432 513 377 253 222 212 184 189 222 192
200 191 227 183 203 196 210 239 311 331 276 193 204 188 199 194 199 197 207 200 177 167 180 204 177 186 226 195 197 205 209 193 207 196 269 288 221 228 229 164 197 220 210 190
191 195 210 188 179 202 192 235 208 229 210 183 193 172 205 187 183 178 219 207 186 198 209 208 200 171 224 198 219 182 211 219 217 186 205 233 195 212 198 179 213 215 209 204
214 172 199 224 207 215 197 206 186 210 205 195 200 201 203 211 214 170 204 216 184 198 233 191 214 203 180 196 174 195 213 209 204 193 210 218 211 214 206 206 188 221 185 188
190 190 219 197 196 196 200 219 221 194 224 209 204 218 202 205 202 184 183 186 188 192 192 216 200 211 205 188 196 179 176 205 199 201 214 181 198 168 188 208 178 181 195 223
210 197 208 201 194 192 206 198 210 192 211 194 216 214 190 232 205 190 182 201 202 189 184 193 185 191 187 206 164 228 193 199 181 215 198 195 187 208 206 191 222 187 216 202
180 196 207 194 201 198 205 190 226 204 220 196 203 186 200 221 204 190 192 208 197 228 203 200 210 223 178 190 190 172 197 198 212 209 209 208 194 240 221 195 187 207 214 207
