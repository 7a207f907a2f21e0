426 429 401 385 378 401 380 371 404 403 411 382 400 399 370 411 406 448 404 397 425 404 418 393 404 420 414 403 378 409 402 414 404 422 399 404 413 378 392 390
440 398 413 412 394 369 419 392 414 374 391 425 429 374 373 399 415 403 406 380 412 422 391 371 385 415 365 398 380 397 395 400 430 408 427 397 390 408 343 399
403 375 409 389 351 396 380 390 397 425 402 399 408 364 425 378 409 377 380 392 438 414 388 394 377 399 389 414 373 393 383 386 414 403 412 424 423 373 411 365
399 438 396 393 403 400 401 385 422 418 396 406 413 421 408 414 395 379 390 420 420 403 389 406 433 427 386 399 371 377 404 400 419 425 417 426 389 377 410 454
407 377 405 429 379 416 388 425 416 406 440 392 386 437 382 444 399 379 400 403 404 396 422 354 389 395 436 360 393 377 387 413 408 429 388 405 423 418 393 423
382 436 403 398 405 417 435 397 393 412 383 366 417 392 423 379 342 406 403 432 411 406 412 393 402 373 410 384 391 414 418 380 440 388 417 419 404 403 436 418
409 364 385 423 404 381 387 394 414 408 420 384 420 390 394 435 401 397 396 392 431 428 414 404 421 398 409 408 402 433 435 426 362 437 414 391 400 423 423 417
403 401 417 398 382 388 397 407 445 373 410 398 406 427 425 397 389 373 399 425 395 414 414 408 422 398 383 377 419 393 394 417 384 435 413 389 387 422 376 387
400 404 400 408 393 398 425 413 391 434 360 402 413 419 402 392 412 396 409 343 408 384 419 415 415 392 409 393 404 397 383 440 414 359 418 372 395 388 389 405
393 371 400 407 435 392 376 392 413 382 386 411 400 404 387 383 394 397 393 409 411 411 410 382 378 416 400 402 377 396 387 383 387 370 402 423 386 402 378 413
437 375 395 428 407 402 359 397 418 429 413 388 386 364 379 423 398 374 427 367 425 394 407 414 405 425 400 393 387 371 386 420 417 428 455 414 410 374 395 444
411 397 406 362 383 374 357 415 419 396 407 380 409 415 431 435 421 415 398 394 414 411 400 433 413 400 396 402 381 380 407 388 395 424 396 426 400 430 409 365
425 396 361 402 403 374 388 411 428 423 424 422 350 386 408 370 499 553 490 436 390 401 399 400 380 408 393 419 406 370 371 401 390 409 416 400 366 376 411 379
422 398 410 382 398 341 396 411 382 383 399 401 384 415 381 519 668 872 841 540 399 405 382 378 386 385 381 379 432 387 419 372 411 375 391 413 389 361 389 397
411 380 394 401 367 398 383 409 398 397 352 398 393 383 416 545 976 1352 1175 697 506 430 384 398 367 398 414 425 392 364 397 427 403 426 417 431 412 387 409 451
390 363 442 408 387 388 369 414 403 387 392 391 421 398 454 544 914 1252 1103 737 565 495 402 430 402 432 397 383 416 412 391 400 403 406 366 376 401 405 390 365
427 394 379 432 423 421 417 411 381 401 407 413 410 381 399 469 644 794 771 788 876 736 540 385 394 418 361 378 367 424 401 389 403 398 418 423 418 407 415 416
423 363 407 402 403 395 399 410 404 403 379 375 385 365 392 401 423 490 716 1178 1656 1313 712 452 386 385 393 399 388 416 413 439 374 414 393 368 394 367 399 455
426 436 424 369 408 403 409 379 360 442 424 406 390 404 376 421 415 462 731 1414 1943 1548 868 488 406 383 424 426 414 363 393 420 401 426 391 416 410 351 392 395
387 382 432 398 416 373 358 391 408 386 411 416 391 399 385 422 439 447 608 1045 1403 1198 670 486 381 400 426 436 392 416 451 423 356 406 448 377 418 358 432 383
416 418 344 371 407 370 400 381 427 390 382 413 424 397 406 410 391 388 484 611 696 674 505 421 387 396 412 410 384 382 407 404 417 377 418 435 419 403 418 374
391 441 367 377 416 387 389 378 434 388 394 364 415 400 410 432 403 378 391 438 483 416 411 400 413 382 406 416 399 398 412 412 425 378 425 395 377 389 375 396
421 355 376 415 394 416 373 399 348 383 415 424 433 399 382 392 362 427 425 385 441 376 412 384 365 408 377 424 382 402 390 403 387 416 412 401 397 439 386 391
415 400 367 397 392 380 404 377 395 377 431 394 409 406 414 397 415 403 351 406 374 419 404 393 350 357 376 392 372 440 409 399 381 393 395 391 398 416 365 405
422 373 396 392 377 419 393 423 408 394 406 392 367 428 407 423 364 421 416 399 358 402 387 396 401 382 397 400 429 399 451 382 402 427 369 412 408 388 395 431
391 406 409 424 359 371 373 394 412 417 394 430 399 414 385 417 386 423 417 437 391 377 417 406 389 373 416 361 392 430 424 461 455 432 425 414 393 375 394 387
408 425 416 386 404 400 391 426 412 407 376 347 385 423 396 400 395 410 400 434 398 395 428 415 414 411 399 407 416 438 483 654 580 471 411 387 383 398 418 394
409 373 415 377 414 385 388 375 375 396 380 396 423 383 394 398 388 399 405 421 385 396 397 424 380 403 415 413 397 455 623 857 804 543 456 407 395 389 409 394
410 390 421 367 379 436 421 433 384 415 420 418 396 429 408 374 449 403 425 386 381 418 416 385 405 373 359 423 389 500 719 918 885 600 448 405 409 407 381 399
392 457 425 384 412 365 401 436 402 426 393 409 407 356 384 438 383 424 434 399 420 407 388 412 409 380 391 373 400 444 533 623 653 531 404 404 387 347 442 406
372 425 414 428 415 411 429 395 405 378 377 404 405 368 407 420 375 393 434 383 411 416 404 403 411 406 403 371 407 396 473 521 487 383 426 403 378 376 421 387
398 401 419 346 425 384 392 412 407 354 412 397 379 388 368 416 430 387 391 371 386 380 400 435 421 420 381 417 386 384 420 408 459 407 395 415 377 414 431 397
390 422 378 407 389 406 384 412 411 435 393 409 365 384 405 373 398 382 410 412 391 413 389 402 410 411 412 434 387 397 364 418 378 388 390 408 394 394 402 393
400 380 389 376 417 418 413 407 388 411 369 350 376 430 405 431 386 420 432 420 406 422 391 435 377 385 400 385 435 413 385 434 427 392 431 424 390 389 406 423
431 430 390 364 366 430 421 424 400 402 410 409 402 381 373 403 397 428 379 360 361 399 434 393 386 408 431 422 418 419 394 402 408 436 356 389 407 395 397 395
381 410 426 393 409 422 387 398 374 432 434 396 440 417 363 410 405 410 414 391 423 406 438 398 350 438 411 363 388 384 419 387 423 390 419 388 376 412 395 410
