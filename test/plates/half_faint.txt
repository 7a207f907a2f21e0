198 195 201 181 199 203 211 188 194 172 193 169 180 216 169 211 205 196 206 207 215 197 192 191 186 199 189 215 174 185 187 170 227 166 196 193 223 172 215 190 198 191 209 184 199 205 226 166 222 213 193 204 193 223 203 197 197 197 198 188 229 173 149 198 198 205 197 198 205 214 194 195 227 207 186 233
211 192 183 204 188 185 182 193 216 194 180 209 201 212 217 198 198 199 184 209 219 202 197 196 189 189 194 188 194 178 205 201 184 167 200 216 190 193 192 209 187 214 196 213 200 197 179 190 196 209 203 190 206 214 198 194 194 211 208 187 205 193 189 218 212 190 201 207 191 198 209 175 205 210 207 181
205 188 208 209 203 189 192 212 187 207 207 196 234 201 230 171 168 214 209 196 199 173 191 185 197 213 201 205 190 194 202 196 218 188 227 186 215 189 223 202 206 211 191 185 171 217 190 192 200 228 176 204 194 208 175 194 212 222 223 188 201 198 181 180 211 203 198 217 186 207 200 199 207 202 204 204
227 196 214 209 195 211 188 216 189 193 205 212 213 213 197 186 208 204 187 214 203 186 206 181 188 206 178 201 181 210 190 203 179 195 213 206 174 213 213 195 220 185 199 216 219 218 185 175 206 180 198 182 215 211 208 200 201 196 205 204 206 194 227 204 220 219 188 176 218 195 201 196 202 183 199 193
200 167 212 205 176 190 200 209 200 220 200 186 190 211 191 212 214 208 214 198 200 192 191 178 192 185 180 202 206 195 219 213 215 191 179 208 204 210 206 218 196 209 187 167 194 221 176 214 190 194 201 203 186 202 206 212 189 222 227 234 181 202 174 205 208 184 178 203 209 189 196 164 190 202 202 222
184 168 206 192 204 210 208 220 219 176 199 228 194 214 199 194 222 215 197 213 181 190 213 201 185 206 205 218 214 196 193 198 197 221 222 219 205 197 213 195 203 176 194 220 185 179 198 224 221 195 193 198 187 201 196 179 192 196 188 184 213 227 196 194 207 197 189 220 185 190 191 187 197 208 220 209
200 182 199 187 199 214 203 197 189 200 202 187 193 212 177 194 183 222 209 207 206 204 204 178 204 208 180 212 209 178 193 196 193 206 182 197 203 211 202 198 210 172 213 196 182 194 174 171 195 189 210 187 182 186 224 200 191 186 184 198 206 216 216 204 191 188 167 186 206 195 205 181 213 204 201 206
168 192 187 226 197 193 212 185 221 191 200 187 212 169 210 188 201 184 203 203 208 204 209 214 195 183 182 210 195 215 201 186 213 227 197 187 192 230 222 219 219 202 202 192 191 202 202 208 193 205 207 201 208 214 203 201 186 205 199 196 188 208 236 207 203 211 196 204 191 191 203 203 198 189 204 185
211 195 200 211 208 182 197 207 194 185 219 208 208 201 202 203 219 207 208 194 216 197 211 172 206 200 194 218 206 198 193 227 211 209 189 222 243 343 472 390 291 197 213 194 191 205 203 184 199 209 197 182 197 187 192 201 199 197 177 205 197 194 203 232 205 231 270 214 224 187 193 212 213 206 206 198
194 197 218 210 200 205 213 233 277 376 381 318 218 219 178 212 180 185 191 198 203 206 211 215 264 219 213 229 214 208 205 226 185 187 203 184 320 799 1241 1066 522 230 207 191 185 196 199 194 191 216 225 221 207 188 189 185 203 213 213 200 195 203 204 232 351 475 540 293 199 181 186 197 229 190 215 195
202 186 232 199 191 232 207 264 492 837 806 474 278 210 198 215 187 219 200 188 210 212 226 290 322 278 201 164 229 196 194 206 194 215 184 220 399 1209 1970 1695 754 261 202 210 201 198 212 213 193 212 261 282 255 199 227 197 204 200 201 202 188 205 221 259 494 859 856 531 246 210 215 204 185 185 222 187
200 208 201 175 173 199 197 289 682 1280 1206 609 301 198 184 172 208 182 185 209 205 217 235 301 369 295 214 215 205 185 208 198 193 216 177 232 387 844 1506 1264 554 250 193 201 192 170 217 213 193 251 371 376 332 233 213 196 180 218 195 210 232 190 198 265 468 843 838 545 265 210 202 205 177 196 211 183
201 199 193 235 210 205 194 268 534 962 957 579 282 229 220 240 191 182 203 204 201 198 254 352 352 275 236 198 195 205 168 227 199 207 205 211 232 464 638 552 380 200 212 199 179 228 178 202 204 247 337 468 367 228 189 204 184 206 205 192 173 182 207 214 349 459 481 333 225 206 214 198 205 195 228 202
212 158 193 184 201 194 187 217 321 461 422 319 210 210 188 215 233 196 217 180 191 240 214 250 225 227 195 218 193 236 185 205 172 194 217 199 189 240 275 256 232 183 226 210 170 227 193 207 175 213 248 336 278 210 198 216 189 208 183 176 193 196 203 218 215 244 263 229 204 204 169 192 177 195 213 176
213 192 197 193 210 191 171 207 212 242 241 196 205 202 199 201 204 192 198 214 185 199 188 191 202 207 222 197 213 208 201 156 202 201 185 202 221 186 196 216 176 186 204 213 217 211 233 206 182 202 227 232 190 211 189 197 221 198 191 198 191 229 212 213 192 195 208 171 215 182 201 205 189 205 210 227
206 226 207 197 212 193 202 209 217 206 181 219 203 196 189 208 205 210 198 222 196 206 203 215 191 196 197 191 191 183 211 221 186 211 184 189 196 202 207 173 181 201 196 230 196 191 217 162 174 239 193 204 199 188 198 181 214 211 210 187 173 193 184 205 177 187 202 206 201 182 190 228 213 188 227 198
200 188 221 201 199 187 182 202 200 222 187 195 214 211 190 221 207 213 205 214 194 197 215 205 205 216 203 206 169 193 212 187 196 203 198 212 207 197 215 195 190 204 209 198 185 193 203 210 225 198 197 170 218 213 200 190 163 210 189 221 211 218 198 217 180 221 199 183 194 186 204 190 182 195 197 203
210 218 206 223 165 199 213 181 197 203 178 192 208 195 222 233 199 184 199 192 180 194 193 195 213 215 206 195 206 200 203 186 156 212 192 193 200 199 196 221 202 203 187 199 206 199 205 187 205 186 194 189 202 215 204 188 202 215 210 207 184 192 190 193 203 201 195 208 190 195 201 181 188 180 185 198
198 205 205 184 226 219 183 190 193 203 209 200 164 240 212 212 189 201 213 193 216 201 222 201 221 177 220 206 195 215 196 211 213 215 231 219 235 210 202 206 199 183 202 183 196 196 192 185 202 200 219 209 213 193 196 182 188 210 197 198 192 222 199 216 199 213 186 181 216 196 204 212 210 204 183 190
200 209 207 205 189 200 214 188 192 213 222 206 200 187 198 189 202 210 206 218 186 182 219 215 186 202 185 200 204 213 186 182 208 195 220 184 191 162 216 219 206 196 172 181 193 227 213 192 206 208 207 187 194 214 210 195 234 204 194 213 211 198 225 215 200 210 209 196 210 193 197 209 183 195 186 210
192 226 222 190 202 195 200 210 221 231 226 182 193 197 196 202 209 194 192 233 210 230 192 219 224 219 190 208 189 184 200 207 197 199 209 191 206 211 209 208 186 196 194 210 176 202 178 209 193 201 213 224 186 202 173 197 191 209 199 202 184 196 185 200 178 204 216 237 221 219 211 222 200 206 174 193
216 176 205 199 195 205 201 185 199 175 221 200 213 187 226 214 205 203 206 190 198 197 205 222 216 204 209 196 193 178 182 183 199 198 206 216 210 198 194 196 209 187 179 197 215 217 209 173 198 210 215 226 187 205 178 197 195 212 202 176 198 205 221 190 188 192 215 196 201 206 189 215 177 226 191 187
190 184 188 189 184 198 205 192 203 188 203 196 185 201 198 191 199 208 183 193 209 200 211 234 182 205 195 220 208 181 215 200 196 200 203 188 195 219 186 192 211 187 197 204 187 196 187 197 204 200 203 205 211 185 202 222 197 196 200 190 208 200 198 210 217 180 193 196 180 210 230 211 218 172 194 181
211 198 198 207 211 223 219 213 177 218 201 178 202 197 199 213 181 209 217 184 220 191 190 213 200 174 191 210 192 193 200 200 190 187 206 217 164 206 214 188 220 179 213 223 222 162 201 186 206 220 206 223 176 188 193 209 217 188 187 213 181 208 188 199 229 196 201 189 208 222 209 182 205 222 186 198
187 192 186 181 207 199 169 185 190 185 202 197 205 181 189 194 195 195 189 198 223 189 177 205 189 214 216 224 202 176 223 213 218 201 195 200 174 216 194 194 206 188 211 191 233 218 210 205 201 193 173 192 189 193 201 174 183 191 194 213 238 198 209 200 204 225 203 208 201 191 215 198 221 184 207 224
191 205 221 206 189 196 205 192 194 203 185 228 195 201 202 220 195 229 226 211 181 182 199 217 243 257 226 205 206 172 217 179 173 190 194 183 201 218 241 232 202 203 218 197 198 170 204 229 211 197 218 220 223 186 185 211 208 207 180 211 228 217 237 207 202 227 216 169 179 204 193 226 223 219 196 197
211 196 210 205 211 202 189 159 182 186 233 212 213 214 211 215 207 222 192 217 181 195 222 305 443 472 322 197 175 223 174 178 177 196 196 193 198 271 313 322 266 193 203 193 194 181 201 200 218 235 190 240 230 227 196 209 218 198 203 188 195 181 199 171 236 229 209 205 197 202 203 227 193 172 204 206
188 211 197 188 199 181 194 224 220 230 275 314 252 223 192 191 222 189 201 201 214 200 260 521 1019 1131 653 325 198 217 224 192 186 186 193 222 221 322 434 427 289 235 205 200 199 241 223 213 195 201 232 344 486 414 314 199 210 211 214 219 205 203 221 221 216 272 270 269 188 220 191 214 207 192 212 224
188 227 206 188 197 206 211 189 199 239 310 396 319 244 191 188 186 200 209 224 215 194 275 711 1406 1606 858 329 209 198 208 199 177 235 206 180 254 336 427 392 279 179 216 205 210 193 192 223 154 228 315 567 960 814 418 218 184 202 197 209 212 193 231 229 213 327 397 348 227 229 196 231 190 228 207 214
206 206 187 198 190 198 195 212 207 216 238 316 254 214 209 200 202 202 174 210 198 215 250 481 1008 1085 671 309 222 216 209 188 197 220 199 196 211 260 272 270 219 195 211 193 201 206 207 207 211 201 272 716 1186 958 479 258 192 200 194 208 201 223 188 195 215 332 398 334 251 192 181 230 201 187 215 202
187 205 215 211 199 224 188 198 208 191 229 234 233 210 229 182 195 193 201 210 186 215 230 283 386 459 332 214 194 193 181 206 216 205 191 200 202 234 208 219 200 217 189 208 196 209 181 199 216 216 245 518 708 604 342 210 224 219 221 186 174 170 180 195 199 229 295 249 223 220 189 193 218 179 193 184
197 191 203 193 216 189 198 209 187 191 200 197 213 190 179 209 188 190 196 215 211 202 205 203 251 245 202 216 181 188 190 222 227 200 193 218 192 223 187 214 189 224 202 191 201 166 201 209 233 186 231 281 328 289 237 194 204 184 193 201 187 182 199 205 212 216 241 211 222 186 209 210 226 191 226 199
194 177 213 192 212 203 211 201 190 194 200 206 189 213 172 182 210 205 229 215 186 185 200 200 212 194 191 190 200 188 198 211 198 185 207 211 188 194 177 185 184 180 191 227 216 194 206 201 201 172 199 189 205 208 151 164 205 219 212 183 194 208 196 168 211 191 200 175 183 217 193 206 223 200 200 196
211 205 206 222 207 217 188 196 209 188 179 198 193 205 223 193 184 195 191 192 216 208 205 196 214 198 224 200 199 210 230 175 206 182 176 193 212 176 194 226 218 195 209 201 191 188 218 190 197 192 178 197 227 185 199 217 206 199 208 204 199 188 193 174 201 196 191 177 192 173 208 182 212 187 209 207
212 195 172 205 190 177 183 203 208 204 210 215 195 199 196 195 198 202 192 201 212 195 207 187 187 224 197 217 171 165 199 196 166 210 208 189 208 208 200 191 209 193 192 180 201 217 192 192 181 196 211 197 208 215 187 191 208 195 184 199 205 215 187 204 206 159 210 198 176 225 205 203 233 214 185 199
224 217 222 199 216 190 197 208 197 208 197 203 229 208 215 179 191 212 176 193 194 216 174 192 199 201 176 217 209 218 208 208 195 195 182 205 182 215 207 191 202 176 184 189 179 190 196 190 187 182 171 207 193 216 183 192 208 219 213 212 179 207 226 168 204 231 184 203 227 207 202 211 196 210 197 211
187 197 201 167 212 194 191 179 198 186 208 222 193 189 197 195 206 170 207 199 191 177 212 215 204 209 211 202 211 185 211 164 216 222 216 188 196 208 187 205 199 221 193 192 208 215 195 180 181 177 201 185 199 179 195 207 184 216 200 188 195 199 187 191 203 172 235 212 217 232 210 199 198 208 220 187
225 195 184 219 192 210 180 210 193 217 177 190 185 203 185 195 199 193 202 204 177 214 184 188 224 190 197 210 190 198 195 197 182 214 200 208 200 191 216 189 213 189 189 201 233 213 201 206 216 193 172 185 199 189 196 220 196 191 200 217 224 209 196 193 183 191 213 208 204 185 199 190 221 200 198 199
199 201 192 203 200 212 207 209 192 200 168 187 194 165 216 213 202 233 177 201 201 193 221 215 206 186 203 200 207 179 185 215 201 198 199 161 220 178 182 207 219 216 192 188 208 203 174 218 172 205 204 210 201 212 204 187 191 219 173 210 191 175 187 206 160 212 217 194 195 200 212 185 193 204 178 204
199 211 183 199 205 200 184 216 198 202 200 209 201 190 212 199 201 203 183 201 204 179 195 199 210 195 201 209 182 189 196 210 219 201 198 193 201 224 198 193 222 198 197 188 215 197 174 170 204 192 207 207 222 220 184 196 189 212 179 209 175 214 216 177 200 191 176 213 189 214 206 226 193 212 203 194
