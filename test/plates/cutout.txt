395 410 395 394 381 396 422 408 421 405 408 404 367 417 410 410
366 365 382 391 406 399 410 387 406 408 387 434 411 424 388 385
393 398 413 405 391 381 390 424 384 405 409 370 401 426 360 394
398 384 410 399 371 417 413 419 429 407 402 374 412 388 391 375
381 389 426 359 371 405 429 412 362 350 407 385 378 420 422 403
405 409 432 412 410 412 372 434 428 415 361 387 417 364 396 420
374 432 411 397 407 419 433 502 469 431 429 401 382 419 429 391
372 397 397 394 430 401 555 679 718 576 457 420 407 403 403 412
396 406 411 400 418 451 675 968 992 678 460 424 393 408 437 349
378 405 408 405 394 445 582 820 944 633 435 402 396 399 345 390
420 377 399 419 418 441 423 540 553 490 438 348 422 371 414 370
404 424 397 404 416 404 407 454 446 406 457 377 418 395 403 414
404 413 369 370 412 381 380 372 427 416 430 381 400 377 415 432
382 431 420 396 361 428 398 388 408 408 430 380 423 430 429 396
385 420 402 402 428 395 354 392 363 416 406 388 400 417 402 427
399 421 430 432 387 418 362 378 361 421 375 400 396 399 388 405
