0 0 0 0 0 0 0 0 0 0 0 0 0 0 0 0 0 0 0 0 0 0 0 0 0 0 0 0 0 0 0 0 0 0 0 0 0 0 0 0 0 0 0 0 0 0 0 0
0 0 0 0 0 0 0 0 0 0 0 0 0 0 0 0 0 0 0 0 0 0 0 0 0 0 0 0 0 0 0 0 0 0 0 0 0 0 0 0 0 0 0 0 0 0 0 0
0 0 0 0 0 0 0 0 0 0 0 0 0 0 0 0 0 0 0 0 0 0 0 0 0 0 0 0 0 0 0 0 0 0 0 0 0 0 0 0 0 0 0 0 0 0 0 0
0 0 0 0 0 0 0 0 0 0 0 0 0 0 0 0 0 0 0 0 0 0 0 0 0 0 0 0 0 0 0 0 0 0 0 0 0 0 0 0 0 0 0 0 0 0 0 0
0 0 0 0 0 0 0 0 0 0 0 0 0 0 0 0 404 412 424 384 361 415 386 426 407 420 415 358 414 387 385 391 415 418 420 367 388 352 398 412 385 405 405 420 384 383 0 0
0 0 0 0 0 0 0 0 0 0 0 0 0 0 0 0 404 405 385 384 380 379 418 353 395 388 388 402 423 402 397 388 397 418 392 377 375 378 372 422 407 395 429 387 415 416 0 0
0 0 0 0 0 0 0 0 0 0 0 0 0 0 0 0 366 392 381 440 411 385 419 411 367 389 395 400 403 393 404 388 382 430 407 409 368 397 416 374 422 392 408 397 404 424 0 0
0 0 0 0 0 0 0 0 0 0 0 0 0 0 0 0 396 397 424 395 371 421 379 391 397 393 380 395 444 388 397 422 415 415 417 361 383 403 410 426 409 395 401 396 405 413 0 0
0 0 0 0 0 0 0 0 0 0 0 0 0 0 0 0 384 381 416 378 409 389 398 364 414 390 382 442 414 470 408 393 402 432 399 409 410 382 403 390 375 417 413 401 382 360 0 0
0 0 0 0 0 0 0 0 0 0 0 0 0 0 0 0 408 396 446 419 367 408 390 420 379 398 397 398 388 363 409 420 399 380 404 411 396 400 428 378 389 362 386 385 381 386 0 0
0 0 0 0 0 0 0 0 0 0 0 0 0 0 0 0 419 402 385 383 409 450 392 384 386 378 381 396 429 400 390 368 404 399 375 378 399 420 413 404 394 406 400 443 377 393 0 0
0 0 0 0 0 0 0 0 0 0 0 0 0 0 0 0 375 403 408 442 412 393 398 432 399 403 400 406 419 428 367 427 400 394 448 397 439 419 379 410 415 397 353 393 396 378 0 0
0 0 0 0 0 0 0 0 0 0 0 0 0 0 0 0 457 430 475 499 540 486 425 376 390 412 390 376 376 385 400 387 400 456 435 379 407 402 397 421 393 393 393 398 426 416 0 0
0 0 0 0 0 0 0 0 0 0 0 0 0 0 0 0 383 419 569 704 646 483 426 417 435 423 407 404 379 391 393 385 401 392 407 429 415 408 395 370 398 411 380 425 393 407 0 0
0 0 0 0 0 0 0 0 0 0 0 0 0 0 0 0 434 532 670 758 772 565 479 443 413 389 424 403 375 393 428 394 403 393 367 390 407 404 397 357 424 414 420 426 391 388 0 0
0 0 0 0 0 0 0 0 0 0 0 0 0 0 0 0 443 449 658 726 663 559 461 390 391 405 397 339 391 409 406 421 388 455 420 409 423 419 402 388 420 408 362 378 409 402 0 0
0 0 0 0 0 0 0 0 0 0 0 0 0 0 0 0 362 431 500 575 611 502 434 387 377 396 391 460 392 388 424 407 392 456 424 392 414 411 393 414 416 382 359 352 397 425 0 0
0 0 0 0 0 0 0 0 0 0 0 0 0 0 0 0 411 410 442 441 424 420 430 433 394 416 415 408 369 407 386 451 495 550 484 504 449 382 421 402 396 386 380 391 462 404 0 0
0 0 0 0 0 0 0 0 0 0 0 0 0 0 0 0 405 395 412 417 395 377 410 419 414 377 412 408 406 410 409 478 637 761 754 647 499 384 389 412 397 402 375 418 435 396 0 0
0 0 0 0 0 0 0 0 0 0 0 0 0 0 0 0 420 425 425 399 393 363 416 446 391 390 413 407 373 389 403 569 737 1052 1119 870 592 470 380 393 385 394 452 366 411 375 0 0
0 0 0 0 0 0 0 0 0 0 0 0 0 0 0 0 380 418 401 397 407 421 412 415 389 395 384 398 384 396 422 517 749 1009 1100 806 534 440 383 379 402 367 336 406 421 367 0 0
0 0 0 0 0 0 0 0 0 0 0 0 0 0 0 0 415 415 380 400 429 410 385 398 393 419 401 408 444 374 395 436 575 799 803 691 451 404 432 421 418 417 401 400 401 417 0 0
0 0 0 0 0 0 0 0 0 0 0 0 0 0 0 0 411 392 410 384 388 402 448 355 408 427 415 438 409 404 403 409 513 508 540 479 418 363 393 403 403 417 397 387 406 413 0 0
0 0 0 0 0 0 0 0 0 0 0 0 0 0 0 0 387 390 400 436 414 409 401 385 395 425 417 439 405 400 369 414 382 461 418 420 380 392 382 423 405 376 361 399 390 378 0 0
0 0 0 0 0 0 0 0 0 0 0 0 0 0 0 0 364 382 405 410 423 403 380 409 397 436 439 419 377 390 404 386 413 418 421 407 383 383 398 427 431 420 407 414 416 426 0 0
0 0 0 0 0 0 0 0 0 0 0 0 0 0 0 0 387 410 393 404 465 414 403 368 403 416 387 396 355 411 388 414 427 397 420 405 396 394 383 426 418 380 417 385 370 424 0 0
0 0 0 0 0 0 0 0 0 0 0 0 0 0 0 0 393 382 399 404 406 414 365 431 403 394 401 413 419 393 403 368 403 398 391 418 436 421 384 431 393 399 388 409 411 403 0 0
0 0 0 0 0 0 0 0 0 0 0 0 0 0 0 0 395 418 401 406 428 405 370 400 452 447 420 382 413 431 375 357 410 389 394 394 382 409 418 407 389 421 398 412 381 413 0 0
0 0 0 0 0 0 0 0 0 0 0 0 0 0 0 0 381 388 393 414 418 404 432 428 505 589 542 490 383 371 383 420 432 388 381 380 382 411 394 437 414 387 405 397 416 418 0 0
0 0 0 0 0 0 0 0 0 0 0 0 0 0 0 0 418 396 376 434 388 433 411 452 643 672 662 552 412 409 390 412 400 375 401 415 394 411 390 399 407 403 425 419 417 414 0 0
0 0 0 0 0 0 0 0 0 0 0 0 0 0 0 0 381 391 393 373 418 372 437 508 611 697 671 542 400 383 411 398 392 381 386 385 455 376 430 410 404 404 393 432 410 400 0 0
0 0 0 0 0 0 0 0 0 0 0 0 0 0 0 0 404 408 414 394 390 403 414 465 534 603 566 480 432 428 390 412 407 402 413 389 411 406 332 407 412 438 379 402 407 381 0 0
0 0 0 0 0 0 0 0 0 0 0 0 0 0 0 0 391 422 414 401 403 400 370 418 468 449 440 459 428 372 409 399 419 394 396 385 404 398 387 393 385 412 380 370 381 421 0 0
0 0 0 0 0 0 0 0 0 0 0 0 0 0 0 0 386 410 352 389 412 440 387 436 461 458 370 431 407 421 397 388 396 430 417 394 408 417 411 399 387 385 391 389 369 372 0 0
0 0 0 0 0 0 0 0 0 0 0 0 0 0 0 0 378 385 410 395 338 412 399 384 397 343 370 425 443 443 385 401 416 376 435 386 407 377 407 400 422 377 400 436 376 407 0 0
0 0 0 0 0 0 0 0 0 0 0 0 0 0 0 0 418 404 425 372 409 409 370 425 368 371 454 426 408 427 423 377 410 428 397 401 391 415 389 388 375 381 404 409 392 379 0 0
0 0 0 0 0 0 0 0 0 0 0 0 0 0 0 0 352 398 382 426 402 426 391 440 391 438 390 380 418 392 399 373 393 402 386 408 354 418 392 430 393 387 391 406 412 391 0 0
0 0 0 0 0 0 0 0 0 0 0 0 0 0 0 0 381 404 383 404 387 376 454 390 420 399 414 374 379 334 420 409 376 417 412 459 405 419 412 416 400 392 414 425 376 377 0 0
0 0 0 0 0 0 0 0 0 0 0 0 0 0 0 0 0 0 0 0 0 0 0 0 0 0 0 0 0 0 0 0 0 0 0 0 0 0 0 0 0 0 0 0 0 0 0 0
0 0 0 0 0 0 0 0 0 0 0 0 0 0 0 0 0 0 0 0 0 0 0 0 0 0 0 0 0 0 0 0 0 0 0 0 0 0 0 0 0 0 0 0 0 0 0 0
