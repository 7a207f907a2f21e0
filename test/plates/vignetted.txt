362 312 336 335 352 314 336 332 329 336 345 351 342 368 352 303 388 359 353 373 372 369 352 372 338 394 342 361 364 367 356 368 288 350 347 339 372 323 336 297 335 297 294 360
334 325 333 307 318 349 305 352 317 355 334 391 379 351 327 349 365 348 373 388 368 361 384 363 385 362 399 360 344 365 349 342 355 370 311 350 344 342 356 313 346 325 328 317
319 319 341 376 361 361 359 342 366 397 334 378 383 371 383 396 414 397 404 379 390 377 379 364 386 401 368 376 381 369 385 370 340 340 372 367 373 354 350 313 364 318 350 305
317 337 330 329 363 362 360 350 343 353 354 366 383 367 357 361 399 379 381 383 389 380 401 394 322 374 433 350 376 393 370 394 342 340 358 345 336 364 355 347 335 343 332 317
342 344 343 359 329 350 348 390 382 414 401 363 351 383 370 374 357 391 383 388 387 364 337 376 368 369 397 376 406 379 387 381 385 343 387 366 342 368 359 373 359 348 307 363
363 354 353 371 336 370 373 390 457 449 436 398 344 338 376 375 362 353 379 361 370 400 388 369 361 379 415 371 413 363 372 388 358 375 354 402 407 357 361 345 308 395 352 351
345 346 391 317 349 358 416 588 712 654 486 414 399 395 412 372 403 397 382 371 403 373 381 367 420 384 374 378 378 382 346 354 388 417 435 531 500 383 368 336 367 343 342 311
343 309 353 379 335 395 522 809 1194 1064 663 401 365 352 429 389 382 360 421 365 418 410 390 375 387 361 399 418 401 403 368 386 367 442 675 972 857 590 373 366 336 323 317 343
335 359 347 355 388 398 520 894 1226 1084 681 417 396 376 395 403 372 392 414 392 409 387 372 386 353 403 378 414 362 387 390 378 404 485 808 1184 1148 712 452 361 343 337 311 336
352 324 348 370 348 378 432 692 870 809 537 433 384 392 375 391 374 396 426 365 366 402 408 385 404 400 401 417 375 400 389 370 405 452 714 1113 985 713 455 358 340 310 347 313
376 318 356 306 356 395 380 424 487 494 446 388 345 393 408 436 394 395 382 409 430 374 396 373 380 389 402 374 384 416 397 399 396 418 542 675 638 515 394 383 359 368 337 335
325 375 366 364 376 351 375 373 355 388 371 414 371 375 409 391 365 398 379 429 374 380 340 381 433 392 374 398 385 389 438 427 417 424 391 393 443 403 374 362 374 367 357 357
345 346 384 356 404 381 373 398 369 378 377 385 401 431 401 371 377 358 410 414 404 404 408 405 410 400 375 413 419 358 384 365 395 378 412 406 371 365 357 376 343 366 326 369
359 332 343 365 371 313 377 406 370 354 408 391 392 403 367 380 372 372 390 376 431 409 416 364 393 394 399 404 377 373 410 434 428 378 366 383 386 408 365 351 383 344 337 360
347 334 354 355 362 356 385 370 368 403 366 402 401 385 397 364 400 376 380 405 390 417 425 430 409 419 381 388 407 417 400 378 366 366 405 360 372 386 379 353 402 362 360 366
345 369 357 346 349 379 376 374 371 378 401 410 385 397 356 372 382 379 413 367 459 528 581 463 430 431 416 377 388 371 393 404 415 397 401 401 361 387 390 364 345 363 359 364
318 349 399 389 365 366 370 359 372 383 362 387 396 367 385 364 398 402 392 441 597 844 847 671 448 371 419 412 421 409 382 395 378 413 337 389 367 389 395 356 390 381 326 386
330 331 378 351 372 371 355 409 410 385 418 388 396 386 368 389 378 407 410 461 779 1207 1378 910 540 405 404 394 396 429 408 378 396 381 378 377 379 387 391 369 349 360 353 347
329 354 326 389 382 386 357 383 406 379 365 386 346 411 403 368 411 421 419 483 763 1148 1301 881 523 412 379 405 382 401 399 423 423 376 380 378 366 410 396 364 338 348 357 382
328 383 333 371 346 363 328 390 381 363 344 387 390 364 404 393 374 382 352 447 572 739 760 598 457 390 404 379 413 417 380 374 330 386 391 362 399 362 349 384 373 321 343 327
347 359 351 366 385 365 350 358 396 417 382 395 374 380 412 384 400 399 422 411 432 472 479 473 457 368 417 376 382 387 383 382 376 421 355 367 362 378 346 367 366 396 367 350
352 389 357 350 355 363 390 357 368 382 366 400 381 401 403 424 430 379 371 375 412 418 409 403 430 415 401 408 364 416 432 392 379 409 373 381 388 370 384 330 317 373 365 355
342 355 367 341 371 355 413 383 384 401 402 405 376 393 409 398 397 384 401 425 374 371 375 367 423 434 405 397 421 413 346 387 434 376 368 367 406 364 378 389 366 359 335 327
369 329 377 385 393 365 356 377 403 391 393 383 406 351 368 423 403 409 358 380 388 395 420 386 399 381 390 401 401 410 365 403 394 368 406 366 368 382 395 357 389 365 339 362
349 339 353 383 370 363 386 348 392 408 361 363 370 384 375 391 373 399 406 404 384 412 365 382 393 420 386 404 423 428 422 371 390 395 399 395 376 373 342 377 366 345 385 348
334 362 363 371 361 381 375 410 411 394 378 399 404 359 401 388 396 376 371 382 378 386 396 395 431 375 384 393 402 369 359 391 395 417 451 417 439 381 408 355 318 353 354 352
348 339 322 354 355 354 388 446 505 549 464 404 419 385 398 347 413 380 402 371 392 408 392 397 377 378 396 386 391 374 378 400 432 482 635 713 597 436 394 358 339 318 365 349
331 353 330 374 379 391 414 651 932 1001 645 483 418 379 403 389 416 384 390 368 430 375 370 373 392 391 397 418 406 357 387 383 447 637 1045 1145 894 488 407 378 342 327 335 350
371 318 344 330 372 373 451 761 1189 1297 837 491 397 382 408 377 375 374 373 350 391 398 392 374 406 401 392 398 382 391 392 362 427 650 1104 1159 912 527 382 366 326 353 331 330
363 337 366 350 350 359 397 637 980 1072 747 488 372 366 388 392 363 404 373 391 377 401 403 406 368 388 427 384 391 383 370 413 440 524 794 922 682 456 391 371 329 332 372 328
335 329 379 326 356 351 378 442 575 610 509 372 381 360 377 371 378 377 392 384 351 338 356 389 351 363 417 374 376 385 389 366 384 377 491 520 413 403 395 305 344 370 353 323
322 330 354 330 322 356 346 411 384 417 388 348 363 336 382 358 354 348 406 390 361 378 393 392 380 339 411 375 403 350 389 397 393 350 376 412 356 373 350 321 363 362 349 337
348 298 338 374 355 370 349 365 341 376 372 360 368 372 376 388 394 335 382 399 356 375 424 366 397 382 348 370 338 366 388 381 373 355 375 384 372 372 358 355 326 366 315 314
314 318 360 336 338 342 350 378 384 351 394 375 372 393 372 377 375 351 350 356 358 364 364 396 375 389 379 356 365 341 335 373 363 363 377 330 350 308 330 354 311 311 325 357
337 324 343 337 332 333 355 347 367 344 373 352 384 382 352 410 375 356 346 373 374 357 350 362 350 358 352 376 318 404 355 361 335 378 352 346 332 357 351 328 365 315 349 326
295 319 338 324 338 337 350 334 383 358 382 352 362 342 363 392 370 352 356 378 364 406 372 368 381 398 337 351 350 325 357 357 372 366 364 360 338 396 366 330 316 337 342 328
