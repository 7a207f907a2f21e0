0 0 420 390 373 399 410 422 376 374 414 409 431 420 398 395 451 394 384 377 402 403 393 399 405 414 422 404 364 414 372 397 371 400 384 404 466 399 417 374 394 413 398 407 402 380 411 384
0 0 414 400 419 388 420 398 425 412 403 384 415 409 433 392 411 410 406 404 404 388 380 392 412 430 420 421 416 414 404 415 435 393 386 439 405 419 417 377 449 436 404 415 403 382 398 407
0 0 401 427 385 416 422 394 364 382 405 411 431 380 400 413 397 353 416 446 420 382 392 404 450 412 402 431 398 437 386 391 414 428 413 406 364 386 388 389 412 393 416 402 393 402 409 417
0 0 373 432 429 396 390 375 403 404 444 405 384 351 428 404 368 404 368 470 422 411 396 357 397 369 412 357 382 424 433 376 369 418 417 380 386 386 376 386 425 414 441 398 397 380 398 374
0 0 429 417 427 405 386 402 393 378 366 370 400 403 391 429 404 412 424 384 361 415 386 426 407 420 415 358 414 387 385 391 415 418 420 367 388 352 398 412 385 405 405 420 384 383 385 435
0 0 405 402 404 396 393 375 387 433 411 401 396 401 407 387 404 405 385 384 380 379 418 353 395 388 388 402 423 402 397 388 397 418 392 377 375 378 372 422 407 395 429 387 415 416 369 369
0 0 426 375 421 392 392 389 394 364 380 375 410 442 455 393 366 392 381 440 411 385 419 411 367 389 395 400 403 393 404 388 382 430 407 409 368 397 416 374 422 392 408 397 404 424 392 431
0 0 414 379 393 418 424 365 410 438 424 395 388 394 377 395 396 397 424 395 371 421 379 391 397 393 380 395 444 388 397 422 415 415 417 361 383 403 410 426 409 395 401 396 405 413 393 384
0 0 426 420 417 417 400 413 379 396 385 415 388 398 408 427 384 381 416 378 409 389 398 364 414 390 382 442 414 470 408 393 402 432 399 409 410 382 403 390 375 417 413 401 382 360 410 398
0 0 370 399 403 407 404 403 377 392 390 395 405 412 433 349 408 396 446 419 367 408 390 420 379 398 397 398 388 363 409 420 399 380 404 411 396 400 428 378 389 362 386 385 381 386 436 396
0 0 399 365 408 381 433 375 388 368 402 380 399 392 388 419 419 402 385 383 409 450 392 384 386 378 381 396 429 400 390 368 404 399 375 378 399 420 413 404 394 406 400 443 377 393 425 395
0 0 403 393 372 381 444 413 412 419 411 420 395 396 420 393 375 403 408 442 412 393 398 432 399 403 400 406 419 428 367 427 400 394 448 397 439 419 379 410 415 397 353 393 396 378 437 395
0 0 384 384 402 406 390 398 372 410 385 404 382 390 404 377 457 430 475 499 540 486 425 376 390 412 390 376 376 385 400 387 400 456 435 379 407 402 397 421 393 393 393 398 426 416 373 391
0 0 404 418 399 362 409 405 410 374 402 386 386 407 407 385 383 419 569 704 646 483 426 417 435 423 407 404 379 391 393 385 401 392 407 429 415 408 395 370 398 411 380 425 393 407 393 375
0 0 418 389 406 384 392 418 439 383 400 419 387 414 385 416 434 532 670 758 772 565 479 443 413 389 424 403 375 393 428 394 403 393 367 390 407 404 397 357 424 414 420 426 391 388 406 433
0 0 386 411 429 394 375 401 394 369 418 390 414 374 422 374 443 449 658 726 663 559 461 390 391 405 397 339 391 409 406 421 388 455 420 409 423 419 402 388 420 408 362 378 409 402 406 413
0 0 388 392 406 415 416 430 390 423 409 379 397 442 416 392 362 431 500 575 611 502 434 387 377 396 391 460 392 388 424 407 392 456 424 392 414 411 393 414 416 382 359 352 397 425 420 428
0 0 421 369 414 408 398 391 378 403 426 393 411 387 405 380 411 410 442 441 424 420 430 433 394 416 415 408 369 407 386 451 495 550 484 504 449 382 421 402 396 386 380 391 462 404 404 387
0 0 382 418 395 417 377 419 399 413 398 382 424 391 397 382 405 395 412 417 395 377 410 419 414 377 412 408 406 410 409 478 637 761 754 647 499 384 389 412 397 402 375 418 435 396 385 377
0 0 384 424 415 412 365 398 413 376 419 429 421 386 386 419 420 425 425 399 393 363 416 446 391 390 413 407 373 389 403 569 737 1052 1119 870 592 470 380 393 385 394 452 366 411 375 427 426
0 0 401 426 406 389 392 398 412 403 447 396 391 386 384 371 380 418 401 397 407 421 412 415 389 395 384 398 384 396 422 517 749 1009 1100 806 534 440 383 379 402 367 336 406 421 367 382 412
0 0 376 396 361 418 397 406 393 358 397 373 400 383 394 396 415 415 380 400 429 410 385 398 393 419 401 408 444 374 395 436 575 799 803 691 451 404 432 421 418 417 401 400 401 417 397 406
0 0 385 411 395 397 442 408 392 422 450 378 387 402 387 443 411 392 410 384 388 402 448 355 408 427 415 438 409 404 403 409 513 508 540 479 418 363 393 403 403 417 397 387 406 413 382 370
0 0 420 382 402 417 427 387 395 428 448 431 377 409 394 399 387 390 400 436 414 409 401 385 395 425 417 439 405 400 369 414 382 461 418 420 380 392 382 423 405 376 361 399 390 378 412 396
0 0 389 391 368 413 408 366 402 423 405 426 395 400 374 382 364 382 405 410 423 403 380 409 397 436 439 419 377 390 404 386 413 418 421 407 383 383 398 427 431 420 407 414 416 426 417 369
0 0 391 411 406 399 366 402 411 399 368 409 414 404 409 393 387 410 393 404 465 414 403 368 403 416 387 396 355 411 388 414 427 397 420 405 396 394 383 426 418 380 417 385 370 424 374 424
0 0 410 423 407 412 405 422 392 420 430 399 409 390 394 405 393 382 399 404 406 414 365 431 403 394 401 413 419 393 403 368 403 398 391 418 436 421 384 431 393 399 388 409 411 403 396 397
0 0 390 397 396 385 395 371 408 411 394 431 384 411 410 389 395 418 401 406 428 405 370 400 452 447 420 382 413 431 375 357 410 389 394 394 382 409 418 407 389 421 398 412 381 413 415 426
0 0 389 418 415 421 392 376 399 396 385 412 419 408 422 408 381 388 393 414 418 404 432 428 505 589 542 490 383 371 383 420 432 388 381 380 382 411 394 437 414 387 405 397 416 418 393 418
0 0 405 413 394 387 425 400 388 409 371 401 373 392 365 386 418 396 376 434 388 433 411 452 643 672 662 552 412 409 390 412 400 375 401 415 394 411 390 399 407 403 425 419 417 414 403 377
0 0 405 395 399 424 406 381 397 385 396 383 383 429 421 369 381 391 393 373 418 372 437 508 611 697 671 542 400 383 411 398 392 381 386 385 455 376 430 410 404 404 393 432 410 400 398 404
0 0 388 412 412 364 396 419 375 377 420 398 391 376 403 389 404 408 414 394 390 403 414 465 534 603 566 480 432 428 390 412 407 402 413 389 411 406 332 407 412 438 379 402 407 381 424 409
0 0 392 447 442 352 365 413 398 388 412 402 406 405 379 426 391 422 414 401 403 400 370 418 468 449 440 459 428 372 409 399 419 394 396 385 404 398 387 393 385 412 380 370 381 421 390 413
0 0 415 410 399 386 399 375 395 389 409 407 387 417 424 401 386 410 352 389 412 440 387 436 461 458 370 431 407 421 397 388 396 430 417 394 408 417 411 399 387 385 391 389 369 372 417 378
0 0 429 425 392 380 389 382 389 410 379 385 395 400 385 384 378 385 410 395 338 412 399 384 397 343 370 425 443 443 385 401 416 376 435 386 407 377 407 400 422 377 400 436 376 407 409 390
0 0 423 411 405 377 402 436 421 373 359 387 403 389 394 407 418 404 425 372 409 409 370 425 368 371 454 426 408 427 423 377 410 428 397 401 391 415 389 388 375 381 404 409 392 379 407 407
0 0 392 410 431 399 398 381 392 419 417 422 367 417 381 412 352 398 382 426 402 426 391 440 391 438 390 380 418 392 399 373 393 402 386 408 354 418 392 430 393 387 391 406 412 391 384 409
0 0 379 386 435 425 416 410 377 423 391 384 439 371 428 404 381 404 383 404 387 376 454 390 420 399 414 374 379 334 420 409 376 417 412 459 405 419 412 416 400 392 414 425 376 377 399 437
0 0 416 415 439 404 440 385 418 403 376 394 427 423 392 423 418 418 406 406 383 399 403 385 394 403 404 421 379 392 406 392 407 391 424 395 377 415 434 361 397 402 421 430 397 369 414 420
0 0 384 449 376 370 420 406 414 407 434 429 389 420 376 366 424 391 357 400 387 410 399 385 386 416 381 403 380 409 436 412 423 409 381 394 402 409 388 413 386 401 400 377 420 401 402 399
