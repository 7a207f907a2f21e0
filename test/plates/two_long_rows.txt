204 200 215 232 208 222 231 186 193 211 176 196 218 215 208 173 233 208 211 207 176 180 183 227 188 197 196 208 207 204 182 156 202 204 217 199 191 206 178 185 186 204 230 211 216 203 204 194 196 166 183 182 212 209 216 222 196 215 228 200 215 198 177 202 188 202 193 205 170 229 219 195 187 200 210 206 206 172 184 219 203 178 188 180 186 217 197 216 203 178 191 233 189 185 218 201 200 221 175 206 185 180 188 217 198 174 184 222 215 184 235 195 183 198 214 223 215 194 192 179 199 191 204 182 193 187 183 183 185 183 208 201 181 207 204 221 197 197 190 202 207 203 196 208 201 204 186 203 186 188 202 230 214 200 197 214 220 218 197 203 195 196 188 196 169 183 206 187 208 181 195 206 185 190 236 190 190 192 200 200 214 211 194 195
180 178 189 211 202 212 214 198 230 192 191 194 216 198 189 206 216 198 196 216 214 214 189 204 205 174 217 201 195 233 202 190 199 208 212 199 188 190 188 185 200 193 201 188 187 197 195 217 187 203 199 181 211 202 170 209 214 189 224 202 183 208 195 181 169 204 189 209 206 192 192 225 225 211 195 186 194 224 207 196 182 202 187 200 211 215 202 195 203 226 205 180 222 204 250 193 199 196 205 192 179 172 198 193 192 231 211 216 193 204 197 197 211 209 204 202 179 189 205 195 189 205 187 190 213 195 221 208 212 216 169 199 181 193 199 218 199 224 192 199 201 214 199 191 195 180 218 211 206 204 191 194 212 189 189 223 222 204 208 203 220 194 201 207 221 196 203 193 191 191 201 213 190 191 194 205 210 182 205 186 210 186 185 190
199 186 203 202 201 204 212 190 200 200 171 206 189 190 194 201 205 207 190 210 206 194 200 211 206 210 202 216 231 206 177 224 192 180 166 206 216 214 195 220 199 192 201 203 201 206 169 222 192 209 189 202 198 178 205 209 184 170 191 188 202 200 223 209 196 202 159 187 187 198 205 203 213 190 204 198 200 205 196 203 200 214 198 204 237 209 207 215 186 210 211 206 214 211 217 191 206 192 218 202 182 202 186 214 195 169 195 214 205 191 209 208 221 213 205 189 204 204 200 206 183 208 200 205 199 196 204 211 195 205 189 206 200 182 216 187 201 182 176 209 180 171 197 178 197 226 194 205 208 203 198 221 199 205 202 182 204 201 209 210 222 173 192 193 188 206 199 202 177 187 199 194 191 198 196 185 223 191 209 208 214 192 186 206
204 167 163 192 195 196 206 186 237 213 218 204 171 203 192 206 198 209 188 195 200 189 194 209 227 197 212 184 194 205 208 186 208 202 218 213 208 194 204 188 188 174 182 182 199 201 181 199 206 213 199 203 195 213 178 203 168 224 213 171 193 180 175 194 188 214 193 184 199 206 211 207 179 188 197 188 210 195 199 195 200 179 229 192 190 175 199 181 204 216 208 194 217 197 199 201 193 206 183 175 216 190 195 204 193 183 197 187 207 194 196 210 178 179 210 217 201 190 217 207 214 175 198 185 185 208 210 193 196 219 209 198 207 201 182 193 204 208 183 189 192 179 215 206 218 169 189 225 180 174 203 222 209 186 207 205 203 205 211 216 219 215 198 174 207 179 232 184 174 174 205 204 209 204 189 211 190 179 212 207 187 196 214 213
185 215 164 201 205 198 201 177 198 207 187 202 197 168 191 208 178 200 204 182 196 212 210 186 214 205 202 221 210 205 213 209 218 198 175 222 211 207 201 199 201 187 211 201 187 204 195 200 208 238 185 206 210 206 221 194 195 200 181 215 183 208 217 188 197 197 224 204 175 215 214 172 162 236 201 170 215 220 167 218 210 200 190 205 189 202 196 194 208 214 212 206 224 182 201 203 217 168 194 196 203 232 203 199 206 214 198 224 183 217 210 214 222 197 206 204 191 189 189 212 168 182 201 218 199 218 199 192 178 203 224 201 185 208 181 184 216 206 214 203 198 202 195 215 182 173 188 213 192 168 240 187 197 208 205 198 178 207 186 197 211 195 175 192 209 210 182 201 204 215 206 202 196 207 211 198 196 224 199 189 209 183 185 213
200 211 211 189 207 195 203 204 199 182 204 200 207 185 203 197 194 196 196 181 192 194 207 198 220 208 204 203 180 205 218 186 218 209 204 194 200 189 200 201 201 183 213 191 206 208 197 234 202 206 197 205 182 209 195 193 211 213 194 186 172 186 207 209 182 201 215 189 192 187 206 174 198 207 199 213 209 193 186 185 207 198 202 187 216 212 210 184 236 212 185 213 198 189 189 207 204 203 197 186 203 196 197 208 223 191 213 190 212 209 200 203 189 195 213 211 231 186 194 201 201 193 194 199 218 199 190 204 164 188 191 204 168 197 185 214 211 194 206 184 203 204 215 194 170 211 185 193 195 223 199 216 201 181 206 207 192 179 239 229 206 206 213 208 180 181 211 219 215 211 200 213 221 207 217 217 190 216 189 187 222 177 197 212
205 195 187 207 207 199 187 180 200 199 211 196 213 183 176 213 194 188 198 183 195 181 202 192 199 200 207 177 202 196 184 196 207 206 227 196 202 227 192 189 194 192 201 204 193 186 200 183 189 205 199 186 180 186 180 207 210 204 204 193 202 201 201 193 185 204 205 185 197 200 207 177 181 181 184 187 216 188 231 204 210 199 212 205 211 208 208 205 215 200 193 222 193 205 229 191 196 191 187 209 197 202 177 207 190 174 190 178 222 177 204 186 189 183 217 185 191 203 195 209 190 178 208 220 211 190 216 211 195 206 200 202 209 212 201 201 166 189 206 189 205 197 201 201 218 207 201 184 205 185 217 191 192 198 187 207 205 191 193 225 216 208 204 221 195 196 198 186 188 225 202 188 197 193 194 199 180 176 197 197 184 199 192 203
197 215 219 209 200 212 210 206 211 195 211 208 207 199 195 208 193 186 223 216 190 219 173 208 211 208 207 221 213 186 191 214 210 185 180 206 189 190 193 203 173 213 207 244 224 215 216 215 200 196 218 215 204 197 217 210 196 220 215 203 207 211 194 184 216 178 180 181 207 214 192 218 223 220 189 242 276 225 195 222 208 200 200 177 189 203 207 213 213 194 199 220 182 208 189 203 225 206 194 191 181 200 170 199 202 188 190 217 217 228 216 205 197 217 210 203 225 198 203 215 208 206 233 280 236 232 212 203 223 199 224 187 202 189 205 210 208 204 198 185 213 201 216 178 197 177 215 190 186 212 199 204 199 217 208 212 207 217 217 196 212 180 190 193 190 208 182 179 203 189 201 202 191 195 212 200 201 209 190 184 195 222 209 231
214 213 194 178 171 202 185 184 208 205 185 212 235 227 197 215 173 196 194 217 184 187 196 212 192 252 297 301 238 222 204 206 203 199 188 200 211 202 208 212 206 211 262 430 468 377 261 222 213 191 199 216 192 201 189 180 183 203 206 168 200 199 179 199 190 219 187 214 184 186 220 190 195 183 236 345 413 392 289 209 185 201 196 176 167 207 183 206 212 199 192 166 223 216 193 187 207 173 210 213 184 185 225 193 203 196 174 217 225 193 188 221 179 196 182 178 192 163 184 201 193 208 345 434 421 342 242 207 211 195 192 225 201 221 173 188 189 209 214 229 215 202 208 210 204 166 193 209 195 219 193 201 190 209 259 305 293 248 211 183 209 191 204 199 212 191 211 200 222 198 198 175 214 203 171 207 207 196 218 199 198 206 185 208
188 204 215 195 191 223 201 215 208 209 241 275 311 323 249 197 196 206 207 201 198 201 195 195 261 473 723 776 521 265 216 203 214 188 194 222 228 208 219 192 219 254 473 851 1115 822 422 240 209 214 224 181 175 201 223 226 212 195 235 237 255 217 228 188 221 191 210 205 183 174 198 196 193 223 293 529 742 710 429 268 224 194 200 167 229 206 208 205 198 176 189 194 217 222 240 227 207 203 233 190 192 212 196 224 193 209 251 214 245 216 206 220 193 209 194 218 184 200 193 186 223 263 505 754 827 525 298 190 206 214 202 202 195 188 200 205 237 265 312 340 247 187 199 191 209 199 182 190 193 229 183 186 225 283 426 683 631 391 249 219 221 197 182 203 194 191 206 203 183 191 222 208 254 196 203 206 187 203 201 182 225 225 177 196
182 194 194 197 216 217 196 206 210 191 299 532 884 829 477 285 203 190 219 200 205 182 211 217 355 840 1599 1701 1010 439 202 182 187 190 188 184 191 206 194 188 216 283 607 1389 1693 1173 541 242 190 219 194 187 203 198 173 194 214 241 382 485 496 318 217 186 213 199 194 205 198 195 205 194 214 249 283 610 927 886 458 302 219 229 216 186 198 223 216 189 204 219 222 226 328 445 421 305 241 203 199 216 216 208 194 190 194 248 382 442 390 262 218 196 221 219 201 198 215 188 214 183 206 303 615 1022 1099 694 301 243 192 202 239 197 204 208 199 194 238 457 703 747 462 276 193 196 206 195 210 194 196 206 184 238 203 391 878 1414 1395 795 343 226 197 207 193 184 197 210 204 205 195 204 203 264 358 371 337 204 214 196 214 193 212 190 189 197
201 186 217 185 197 202 198 215 189 246 451 1034 1803 1528 817 318 172 169 204 185 167 201 183 218 397 1130 1973 2207 1379 481 242 201 212 206 208 184 200 207 200 208 221 289 565 1175 1454 1029 494 226 220 184 199 189 188 206 176 221 198 377 777 1237 1147 650 296 200 201 214 186 204 217 191 198 213 192 210 269 471 652 592 417 232 191 212 192 197 184 196 205 214 210 183 207 308 552 891 883 559 261 221 210 191 182 196 195 193 234 449 851 1198 930 505 242 208 216 232 208 202 199 186 208 224 218 267 484 789 892 545 311 199 211 211 198 192 237 223 219 206 354 733 1303 1245 721 313 194 177 194 200 221 228 192 168 204 207 222 403 1039 1872 1811 918 383 207 187 201 188 203 164 207 202 193 188 181 222 425 663 736 505 283 196 205 213 185 208 193 204 187
210 223 191 195 213 190 181 164 194 253 449 1166 1868 1802 933 354 211 183 186 215 182 217 181 234 333 798 1429 1533 967 339 215 207 220 181 200 212 192 200 203 214 208 234 337 586 788 520 309 209 202 187 210 189 192 178 193 180 233 485 1126 2045 1809 909 349 232 207 194 202 202 188 219 181 206 187 202 220 289 385 332 272 220 205 184 200 176 216 221 202 207 200 175 214 365 770 1274 1160 741 353 240 237 169 200 209 192 208 277 547 1330 1853 1400 696 303 216 212 185 209 155 203 181 200 183 205 237 321 406 459 327 254 203 185 201 187 186 170 202 220 199 327 686 1280 1314 738 348 227 198 211 175 197 202 209 218 197 188 212 345 759 1278 1300 691 325 215 199 214 205 202 221 194 180 192 214 191 244 486 929 968 692 365 212 191 196 189 199 182 196 198
229 180 201 188 199 193 188 196 190 223 374 782 1242 1170 626 306 250 206 228 210 194 203 185 213 263 400 627 633 419 230 214 214 212 196 208 207 209 190 183 171 194 199 218 285 286 276 247 201 175 199 191 200 195 190 203 216 228 431 975 1761 1486 789 305 221 186 200 190 194 194 186 196 187 194 193 187 216 233 224 186 208 211 175 213 165 203 208 216 219 205 212 235 343 643 1069 975 572 316 216 183 197 175 198 213 179 250 525 1171 1701 1320 616 283 181 198 178 189 220 194 192 211 188 191 202 226 223 239 193 187 198 190 202 210 170 204 201 195 209 253 478 748 796 433 251 214 214 182 184 192 204 186 212 220 196 222 227 377 596 589 351 235 211 199 188 199 211 192 181 217 193 171 207 255 420 699 764 543 307 238 205 178 214 202 197 196 210
200 203 200 213 183 205 207 199 221 229 241 389 487 520 348 221 215 208 195 182 197 214 213 206 214 218 257 273 234 195 183 216 198 205 185 182 212 204 213 189 194 205 199 227 230 197 217 198 212 205 197 204 227 215 206 196 249 321 557 842 758 462 273 209 201 195 192 200 207 170 212 188 214 218 222 212 193 230 196 223 190 200 185 201 210 215 179 196 190 217 211 261 370 564 519 365 248 209 190 197 222 221 196 211 200 362 631 799 683 388 232 203 189 175 223 187 185 180 195 218 217 229 193 203 223 200 207 227 186 186 209 191 197 218 206 223 207 271 347 348 238 203 210 174 177 190 193 212 209 194 187 187 218 215 243 232 232 246 238 208 189 177 182 206 205 191 210 222 207 194 198 267 358 441 315 262 198 205 208 198 203 202 198 203
219 228 199 222 201 202 207 200 215 196 207 229 236 230 225 218 197 187 192 197 196 198 229 185 186 195 186 220 183 190 187 205 198 191 194 209 208 227 191 221 231 210 177 205 216 212 205 189 212 208 203 176 212 205 210 194 227 236 280 312 307 227 216 193 196 168 204 183 169 224 226 199 170 199 212 188 213 214 208 210 185 193 184 179 212 196 212 196 186 219 218 206 240 233 251 248 210 200 220 220 187 194 204 186 214 242 297 319 309 243 214 201 196 225 220 192 183 216 191 184 204 183 189 198 201 193 216 211 228 208 206 215 199 216 193 194 165 198 224 226 211 209 236 203 204 199 209 184 208 228 215 213 190 181 204 214 197 194 182 186 222 205 214 198 189 194 207 193 214 210 185 220 241 271 207 203 201 196 224 187 199 216 224 206
219 197 216 198 218 180 214 193 196 200 206 200 186 193 207 212 199 202 189 208 196 179 227 191 199 220 191 177 208 210 191 192 213 193 199 195 230 177 213 197 220 165 204 203 178 164 226 205 191 186 211 213 191 200 219 186 210 219 180 194 243 202 215 205 213 219 223 213 185 187 227 190 198 180 184 195 209 202 195 186 174 208 183 215 209 175 202 219 182 204 208 206 204 231 209 189 189 191 189 197 180 230 205 195 221 223 191 223 196 193 208 196 207 192 211 205 175 198 167 182 205 213 183 192 194 184 220 215 201 195 201 199 192 182 198 206 199 220 176 196 210 218 199 204 203 206 202 203 213 198 201 185 189 199 209 197 224 194 204 195 221 198 184 191 167 212 235 196 211 214 197 193 221 188 211 209 188 174 211 200 210 184 193 208
203 202 193 203 204 212 206 207 198 238 183 209 165 191 215 171 216 183 209 191 190 192 210 195 210 200 188 220 191 196 220 221 204 216 209 186 192 201 218 192 193 188 197 187 206 212 202 172 179 198 219 192 211 198 216 183 183 192 202 203 230 206 185 211 173 210 199 186 194 192 208 197 215 191 224 232 207 220 200 208 208 171 216 187 195 194 213 200 198 198 193 216 186 203 198 202 192 189 210 209 189 180 194 204 187 187 163 205 189 213 207 201 203 209 203 206 216 191 182 201 194 228 199 185 200 200 222 205 215 203 186 198 190 232 223 193 166 192 197 190 205 206 211 209 192 194 211 206 172 208 220 183 198 226 196 218 190 198 189 197 203 190 202 191 215 201 215 186 200 217 190 218 198 208 204 200 208 209 191 216 192 200 211 181
204 208 213 211 185 183 202 228 213 191 206 206 199 195 184 184 208 201 201 215 215 180 198 201 191 198 192 232 197 214 185 171 218 207 196 194 210 208 188 219 220 196 157 221 214 194 183 203 216 212 196 184 173 184 184 185 217 185 166 209 205 198 209 200 215 186 203 187 198 209 205 205 213 223 173 193 215 199 213 227 213 211 204 194 198 220 223 216 200 182 201 192 210 186 181 217 196 201 199 196 191 196 187 208 194 181 194 208 201 195 180 189 198 198 218 210 205 180 222 198 168 216 201 207 197 202 184 193 207 218 178 204 206 175 197 194 181 191 205 213 189 199 210 206 179 213 227 198 232 175 180 199 222 204 207 189 195 196 214 194 190 203 224 175 185 209 195 221 180 181 217 202 203 199 190 190 209 208 210 198 172 204 202 202
184 188 226 206 202 181 201 232 210 253 171 190 181 195 214 195 186 234 207 200 215 181 203 210 225 210 224 213 212 160 220 217 206 203 204 194 197 159 185 202 216 188 222 198 196 201 219 185 214 217 198 215 203 205 178 205 193 173 220 188 200 224 199 193 231 203 213 225 214 195 195 199 224 213 192 192 202 205 201 189 225 209 197 208 188 195 185 197 189 197 165 200 204 214 185 204 189 217 207 197 163 213 222 200 189 212 198 189 218 208 216 199 216 193 191 181 202 180 191 179 200 229 187 189 191 190 202 231 203 213 186 191 209 206 201 192 193 201 235 218 185 206 207 204 168 197 213 195 190 199 204 193 197 209 198 172 188 205 206 197 201 188 209 194 219 180 196 209 196 196 189 194 197 194 196 190 180 190 206 211 195 179 203 198
190 208 212 189 196 207 188 204 220 203 211 191 172 209 235 190 200 191 192 210 208 176 203 193 207 244 190 216 180 210 226 201 218 188 187 217 206 224 206 182 200 178 204 170 202 169 199 194 210 230 224 215 198 192 217 185 203 213 192 182 176 186 188 225 227 194 190 204 186 200 197 195 198 206 209 209 176 194 179 221 164 201 194 211 213 221 171 181 176 201 217 228 208 204 205 200 244 188 214 206 210 164 170 192 179 211 219 209 206 222 199 203 190 203 198 200 191 204 188 215 199 184 190 205 182 185 200 207 197 189 201 182 211 207 224 189 173 161 225 199 212 188 209 193 237 186 215 167 191 181 217 215 226 216 210 173 199 189 187 190 214 187 181 212 204 180 186 215 194 197 199 208 193 199 202 181 214 217 201 196 198 184 225 181
181 183 209 221 193 178 190 203 194 206 189 182 182 183 196 219 206 181 205 210 195 211 194 187 209 233 173 185 194 203 228 213 206 201 188 192 213 203 193 196 193 208 170 199 180 187 201 198 221 215 185 201 207 192 175 203 199 195 198 228 189 191 214 190 208 192 190 191 221 200 188 199 194 213 175 173 195 166 199 203 215 222 219 214 225 199 190 201 205 192 216 201 242 178 196 200 185 203 192 189 177 215 203 190 196 199 198 200 190 190 215 193 212 221 186 211 198 186 196 199 198 205 184 200 203 213 234 202 208 191 223 199 188 199 192 175 204 185 207 193 210 162 208 202 191 181 202 202 238 182 204 197 200 185 192 209 196 186 202 203 214 205 197 182 229 193 214 189 178 198 194 193 185 195 184 201 181 199 197 208 224 199 195 226
203 188 198 209 211 201 232 180 174 172 217 206 211 198 232 205 174 179 223 213 176 186 199 203 191 190 205 207 216 211 201 194 210 225 201 219 210 224 195 197 189 218 201 208 198 202 207 203 192 225 211 191 198 174 210 198 191 171 200 196 212 179 197 198 202 201 182 194 222 216 194 204 190 194 202 210 202 194 201 208 189 182 193 204 232 204 196 197 183 180 210 233 207 213 166 214 177 203 198 189 185 204 195 208 222 236 207 196 213 199 201 184 185 203 217 204 199 232 192 192 210 184 185 183 199 190 216 183 201 177 204 240 195 169 197 212 236 166 197 192 196 217 213 201 170 187 189 172 208 228 202 211 194 191 222 202 219 208 213 210 212 191 208 229 214 192 199 189 210 201 180 186 205 206 197 210 186 219 185 218 182 174 168 180
188 213 203 209 184 222 213 191 192 210 186 194 222 199 188 214 165 208 210 223 197 214 210 203 195 210 195 195 194 217 182 196 205 210 205 157 203 205 236 166 170 221 177 191 217 212 213 187 219 215 209 200 199 177 181 198 191 194 188 216 203 225 217 190 206 210 187 192 198 202 189 209 231 227 206 164 202 224 200 190 181 187 185 190 200 211 193 215 192 205 241 215 182 223 207 195 204 209 210 200 184 185 208 215 186 182 190 178 206 204 198 185 194 178 203 178 173 214 192 186 206 189 191 218 210 199 198 206 191 187 187 202 188 214 209 214 210 213 185 200 190 223 202 217 213 197 181 210 175 200 208 193 184 200 181 205 204 211 200 215 195 211 219 194 197 206 187 186 196 198 180 185 181 193 192 211 198 224 199 182 188 199 204 199
189 195 212 165 181 188 212 241 173 209 213 202 198 193 213 201 191 173 207 218 216 182 189 188 202 211 189 195 197 190 193 193 189 173 211 191 207 197 191 207 197 206 208 286 314 275 259 198 199 173 185 219 188 201 189 181 221 207 204 199 214 195 213 194 180 206 197 210 193 189 212 202 218 186 213 220 216 230 245 175 188 179 191 206 187 174 199 192 231 200 196 192 206 211 208 184 209 199 193 209 214 181 198 184 198 214 217 215 186 189 205 195 195 195 199 221 171 198 202 213 194 219 219 216 195 219 219 210 185 200 192 203 215 216 195 210 206 219 194 182 215 202 192 204 200 186 209 186 202 228 212 205 196 205 192 191 229 189 209 202 189 181 202 213 233 197 186 217 220 196 172 222 195 207 215 201 205 203 194 237 197 187 188 191
187 201 221 189 218 207 213 195 203 203 187 199 188 210 196 214 186 190 190 199 197 221 206 197 215 205 227 190 205 221 224 211 231 214 192 210 196 206 194 208 217 216 300 452 656 583 345 236 175 207 206 216 185 203 228 213 208 195 214 193 211 192 239 215 197 203 202 213 218 168 199 207 231 229 200 249 338 447 355 251 215 186 212 182 195 196 195 210 220 180 195 187 233 259 268 232 195 243 216 211 197 208 210 176 184 202 214 213 201 173 214 178 211 230 209 205 179 194 188 187 214 265 402 418 297 223 190 210 212 184 186 202 211 208 217 197 180 206 205 221 206 220 175 199 201 187 218 199 194 205 213 201 192 193 212 213 207 207 177 200 189 218 197 207 206 180 187 181 195 200 220 262 316 349 294 198 181 183 176 201 217 203 200 175
213 193 222 207 234 197 202 198 187 171 197 244 273 345 345 257 225 222 202 184 206 193 200 204 206 190 191 202 213 221 230 220 188 204 196 199 200 187 195 210 224 233 359 740 1097 1006 504 279 212 189 187 202 235 213 214 180 233 216 262 278 235 215 202 197 203 193 202 196 215 215 183 186 213 215 240 320 676 856 743 381 218 207 204 192 196 226 201 207 212 163 210 254 364 548 505 328 227 205 190 212 217 199 188 183 185 186 208 211 223 249 221 244 208 203 200 195 210 203 187 218 243 485 920 990 634 336 226 218 206 192 203 205 152 234 195 195 211 207 215 273 295 225 187 230 178 186 193 219 193 156 211 184 221 216 236 237 235 194 215 212 184 182 205 194 200 201 216 198 177 187 244 414 696 835 621 317 205 193 172 226 205 190 182 194
201 208 183 209 209 185 184 200 212 204 219 289 652 956 883 455 263 194 199 214 196 202 207 220 203 198 227 295 372 337 269 238 200 182 179 186 181 194 175 213 219 219 351 762 1215 1037 520 288 210 182 177 191 187 216 202 185 213 269 377 457 392 261 191 199 192 166 207 206 198 196 196 202 187 188 244 435 886 1298 978 515 258 208 226 210 212 231 192 204 195 199 222 383 774 1287 1178 642 316 210 206 210 210 173 204 191 186 211 171 225 320 394 446 340 250 201 200 176 222 191 185 205 320 765 1497 1688 1069 438 230 226 205 208 167 202 206 199 209 201 212 228 403 540 507 381 219 224 194 197 216 203 179 235 215 206 209 226 282 285 258 222 184 189 188 196 207 205 209 190 193 195 201 213 295 623 1275 1618 1022 512 245 205 184 210 198 203 194 186
230 177 182 185 200 194 180 186 204 184 237 428 1162 1861 1783 858 360 223 216 209 209 212 189 215 198 216 306 474 700 735 452 262 187 196 210 195 227 174 187 213 219 226 302 467 690 605 385 248 201 197 187 225 175 181 213 214 235 418 767 930 758 370 239 229 190 181 206 196 203 172 219 200 185 202 226 384 687 1017 835 438 233 198 220 184 192 207 215 203 212 224 215 440 1109 1864 1734 919 374 227 185 195 185 208 214 205 198 198 197 267 638 889 844 522 276 211 192 186 222 206 212 195 303 749 1454 1613 1065 426 248 227 209 201 194 206 210 177 203 182 197 305 738 1152 1157 653 288 220 201 192 183 205 182 183 165 211 246 385 506 563 448 243 218 190 205 214 182 201 187 169 207 202 201 222 286 658 1381 1734 1141 505 251 203 197 187 203 190 209 196
217 225 190 178 170 211 222 185 211 172 261 546 1337 2225 1940 1004 370 226 173 195 194 207 204 190 205 218 301 585 1045 991 589 268 232 200 235 249 194 187 224 182 189 213 244 313 323 283 250 233 228 191 194 201 197 196 187 210 268 435 922 1199 862 422 236 201 198 181 227 185 199 205 189 182 199 189 189 284 396 509 469 311 208 233 208 187 201 203 178 195 213 210 213 401 858 1444 1360 721 322 198 184 190 231 178 222 202 180 197 223 381 777 1344 1275 678 309 215 195 209 194 205 197 219 237 455 747 824 550 310 194 199 174 232 210 174 206 208 179 182 198 399 917 1570 1592 811 323 236 207 220 191 189 204 194 208 224 263 483 839 910 581 312 215 187 202 188 213 196 206 211 220 192 197 211 238 412 844 1029 733 342 247 198 208 215 190 148 197 207
211 181 211 212 215 196 194 198 214 200 213 377 873 1331 1178 612 307 195 212 181 191 214 183 194 194 199 310 521 925 919 536 292 210 197 210 198 211 185 168 193 180 229 202 193 190 218 215 204 187 218 219 191 216 223 225 199 221 395 680 861 635 331 218 219 189 190 198 209 232 191 206 207 175 192 166 191 232 275 260 240 204 211 208 196 186 224 200 210 224 181 196 291 435 655 640 397 244 198 203 195 206 215 206 188 194 206 213 315 681 1108 1041 606 300 217 209 186 216 191 182 202 209 248 332 380 276 210 179 211 204 205 187 179 183 232 197 212 206 310 704 1143 1119 641 330 216 189 186 199 208 214 194 196 222 228 460 793 889 632 326 224 181 206 229 178 201 217 203 206 175 204 187 213 297 404 390 298 239 238 203 203 209 181 209 199 209
210 184 178 209 182 174 194 205 219 209 205 257 361 526 511 323 209 229 197 193 194 206 195 179 196 206 227 347 469 473 366 246 185 182 197 197 211 199 212 202 212 207 194 185 161 206 166 206 195 186 206 192 209 229 190 213 192 222 304 391 337 229 201 193 207 193 220 188 195 207 205 179 205 192 205 209 180 204 200 207 185 202 219 161 189 199 201 202 209 201 202 228 265 262 300 221 244 197 198 214 243 195 194 209 202 195 217 250 400 529 491 365 237 227 203 224 185 186 204 185 187 185 233 207 226 209 218 187 212 221 200 193 211 214 200 203 225 216 383 518 515 344 236 191 161 198 198 187 199 186 195 202 233 329 508 529 374 227 216 208 168 198 202 208 196 208 230 190 221 204 197 214 229 218 230 207 204 192 219 200 211 177 201 179
217 223 212 207 222 191 196 237 197 195 189 204 232 245 232 217 199 194 212 224 186 193 205 202 191 194 215 221 286 232 244 209 181 207 204 199 211 190 185 216 197 206 204 201 208 199 196 185 208 195 206 208 197 201 187 208 188 189 230 225 246 175 212 196 198 191 211 186 198 208 208 199 221 221 202 198 200 169 204 194 206 196 208 212 209 187 201 199 220 189 208 198 216 221 215 224 182 170 200 218 221 197 201 229 179 207 192 231 269 270 254 225 217 216 199 228 202 213 178 219 193 198 210 202 183 192 180 194 195 215 230 193 205 190 234 195 206 208 227 287 232 228 206 208 180 180 190 178 213 202 230 192 190 227 274 269 270 211 193 188 179 175 184 205 185 224 186 204 204 236 224 197 194 207 209 203 186 186 208 194 228 184 207 180
199 216 207 187 212 175 198 191 197 197 203 206 207 217 206 214 192 203 216 237 217 235 184 209 203 194 214 194 216 212 207 188 218 178 212 184 199 176 225 175 236 210 214 199 182 179 202 194 206 191 197 188 207 190 212 209 195 207 238 197 190 178 191 190 191 201 226 204 183 192 178 208 205 179 201 175 215 173 189 199 202 186 205 203 203 198 214 193 213 195 186 201 200 220 191 213 218 216 222 203 200 204 170 201 195 201 184 217 210 207 201 201 175 210 186 185 182 213 186 189 216 193 195 210 175 220 196 202 221 189 214 182 206 195 202 197 210 198 213 218 188 180 170 199 200 204 197 210 171 187 209 184 218 212 202 187 215 204 183 193 230 189 199 185 199 184 209 217 191 195 209 211 188 178 202 201 208 210 190 207 206 222 191 190
184 205 185 213 198 203 203 201 208 182 190 192 182 196 199 207 212 208 194 182 209 212 216 209 215 198 183 193 199 216 190 203 182 207 188 218 214 190 205 167 211 182 214 194 205 204 211 199 201 207 202 206 185 192 203 172 190 209 185 209 173 216 189 195 214 188 191 199 189 212 215 180 208 200 197 213 198 228 206 194 206 209 201 207 228 211 185 213 226 177 200 184 191 201 179 232 235 211 206 223 177 225 186 212 208 215 212 218 197 198 224 218 194 196 211 204 209 196 218 180 216 206 201 202 211 187 208 202 187 221 204 187 190 210 192 209 193 198 201 195 217 200 185 199 202 208 210 204 214 209 199 196 201 188 216 199 198 203 204 189 198 200 197 194 201 201 191 220 197 203 221 199 203 178 215 230 210 182 186 208 213 197 222 197
191 204 194 175 192 200 181 208 214 188 183 191 202 184 205 202 196 222 174 179 212 197 211 182 211 179 173 196 205 194 220 192 201 201 187 220 167 225 220 204 182 199 190 195 198 208 186 210 223 222 196 196 199 206 192 189 189 206 218 221 207 206 174 181 217 206 195 179 202 181 218 192 197 223 210 211 202 203 181 180 197 209 192 182 183 189 215 204 212 196 209 195 205 208 175 202 200 174 177 180 207 191 202 202 196 208 190 198 195 197 201 212 207 182 221 191 215 195 202 209 221 193 176 193 201 196 204 204 193 204 197 186 201 178 188 228 197 201 195 204 198 223 229 204 213 190 190 181 192 201 214 183 180 237 200 195 215 224 198 187 202 215 195 216 203 207 222 207 193 200 192 206 188 220 185 219 179 196 217 198 209 198 191 180
223 204 184 210 184 180 215 205 218 192 187 204 198 205 241 220 211 221 201 218 193 222 227 198 202 184 188 185 189 225 203 215 209 219 220 211 176 209 194 167 195 197 199 185 207 203 181 212 212 195 224 194 190 211 205 197 203 200 210 186 208 173 179 186 186 194 203 186 188 206 176 189 197 197 216 207 193 198 204 204 197 210 194 182 209 208 180 201 188 206 206 201 193 174 199 183 201 192 201 195 187 190 182 213 202 181 196 197 202 201 191 207 204 210 206 203 168 199 189 180 217 203 228 194 212 203 200 209 205 209 209 209 228 192 205 171 200 218 198 212 222 206 193 206 187 199 211 238 194 194 217 221 209 200 188 196 210 218 194 219 186 188 195 203 204 199 209 212 216 193 197 205 202 220 235 198 231 183 199 205 199 198 174 198
199 210 202 218 191 193 206 184 197 201 187 204 215 224 206 191 207 223 169 199 219 191 191 215 177 185 196 214 184 219 196 213 228 204 219 231 202 201 193 212 229 181 210 211 200 219 203 211 174 202 219 195 199 190 185 208 201 208 219 201 186 194 187 180 199 220 203 190 203 193 200 211 188 193 174 204 213 217 205 202 209 194 204 163 182 180 223 197 212 180 208 190 196 178 203 195 179 224 203 178 173 206 194 206 214 213 235 205 206 205 199 197 193 187 184 180 186 220 171 199 208 215 219 196 190 199 197 208 185 209 201 202 186 190 195 204 209 206 205 195 204 203 217 206 175 193 206 191 176 208 183 205 203 201 194 207 190 204 191 196 216 224 212 187 190 213 210 188 183 243 198 205 216 200 196 189 208 200 241 194 183 239 211 208
178 202 195 198 190 191 205 185 234 189 188 189 190 207 202 182 198 188 176 204 190 203 181 202 195 193 210 212 208 193 207 191 196 190 240 201 210 189 203 196 184 191 201 201 185 209 186 208 209 207 188 186 191 221 203 201 199 201 167 186 200 196 174 194 202 173 208 218 193 198 203 194 186 202 198 206 196 200 209 198 208 215 171 196 204 230 198 188 187 167 224 193 197 201 197 210 206 191 198 177 181 209 210 184 173 197 195 183 216 178 179 229 179 205 164 208 226 209 221 229 200 199 199 204 187 183 214 210 192 202 164 218 201 206 193 189 198 199 196 179 168 198 226 184 231 200 222 209 241 184 197 232 218 192 189 190 192 210 206 180 187 216 199 191 213 224 206 207 201 190 190 169 184 197 207 232 202 187 172 192 188 205 174 197
200 192 172 202 181 167 194 186 205 214 196 187 198 200 203 195 189 199 196 196 213 213 195 197 185 181 195 184 214 209 187 207 205 202 184 195 192 196 200 205 203 189 201 226 211 211 222 183 212 205 197 220 212 187 202 192 208 215 186 189 209 239 206 183 204 177 189 195 187 182 199 204 188 197 217 174 233 209 175 220 217 208 203 198 234 213 187 216 194 191 211 203 207 195 202 231 181 198 198 208 176 191 206 217 181 196 192 221 212 225 206 188 199 216 190 181 183 183 185 198 209 200 175 193 216 191 189 195 205 189 196 186 212 212 200 201 184 190 183 228 218 172 191 228 190 208 199 228 201 214 201 196 217 190 186 196 210 233 202 217 198 208 178 197 206 205 192 198 189 192 221 214 196 232 209 183 211 195 198 186 191 211 204 193
