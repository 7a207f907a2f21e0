400 400 400 400 419 401 395 436 390 375 373 389 413 417 423 437 434 413 427 414 389 417 402 397 441 417 391 401 448 396 416 414 411 413 391 392 398 394 417 432
400 400 400 400 396 403 392 348 429 396 388 415 389 372 411 410 384 418 409 378 437 407 378 410 404 421 374 422 420 415 413 428 416 404 384 424 421 407 404 416
400 400 400 400 422 439 391 410 401 356 416 401 402 382 401 403 427 407 472 393 396 401 385 432 414 375 403 424 372 404 396 448 409 393 390 439 392 447 369 397
400 400 400 400 387 372 428 431 387 407 349 422 374 390 445 375 401 379 363 377 406 374 389 416 398 374 431 403 429 380 435 374 366 392 393 406 390 414 428 388
400 400 400 400 394 381 401 420 386 427 405 407 388 429 402 371 417 392 423 404 388 404 391 384 401 418 402 399 390 412 406 420 408 444 369 401 412 419 370 376
400 400 400 400 404 425 401 380 386 374 425 396 392 383 398 382 381 401 396 410 404 425 401 406 405 385 425 389 369 426 414 389 420 420 415 377 404 380 388 389
400 400 400 400 404 389 404 415 424 396 436 412 426 374 379 425 396 410 425 372 410 440 417 403 412 401 416 427 396 412 407 416 418 379 424 418 379 395 371 395
400 400 400 400 387 385 379 412 396 384 421 390 419 376 429 392 382 409 374 379 406 391 409 404 406 403 415 401 423 420 361 365 432 392 405 399 406 445 387 402
400 400 400 400 400 409 361 369 434 398 420 396 390 446 377 383 414 401 368 404 415 370 390 417 439 354 388 403 385 384 392 411 379 418 417 418 432 390 401 421
400 400 400 400 374 400 383 391 395 425 437 429 405 415 415 419 405 417 388 414 416 394 386 425 381 416 401 406 413 407 408 439 430 398 410 419 392 438 401 413
400 400 400 400 421 394 400 393 388 433 469 484 517 492 419 381 386 376 396 382 398 404 427 378 361 440 435 453 498 454 432 426 397 404 409 403 396 411 427 426
400 400 400 400 409 411 428 400 439 462 581 716 726 543 421 401 401 425 408 395 391 391 420 368 390 401 499 579 634 635 556 456 381 397 423 364 376 392 411 384
400 400 400 400 356 358 404 424 436 474 644 849 808 602 473 402 401 408 404 404 411 398 391 394 429 427 548 752 890 718 599 482 402 387 372 387 401 363 401 384
400 400 400 400 386 387 420 416 407 509 631 798 710 610 492 406 414 388 406 397 381 442 383 374 408 445 544 721 876 823 620 434 447 401 359 417 397 406 440 390
400 400 400 400 408 404 358 407 435 443 529 599 619 486 482 405 389 376 411 420 389 404 406 420 416 447 455 669 679 623 508 449 423 450 425 385 393 391 388 397
400 400 400 400 397 377 409 393 444 443 421 452 458 435 437 401 410 394 396 425 401 440 399 408 410 422 473 463 500 475 488 425 412 410 363 416 403 407 402 399
400 400 400 400 358 417 413 379 411 410 399 449 418 405 377 444 405 407 396 442 397 432 421 420 413 425 406 376 400 400 370 431 463 363 413 410 386 361 399 434
400 400 400 400 406 446 383 364 417 390 391 374 398 393 409 393 371 410 399 363 394 416 399 394 412 388 387 413 401 391 406 406 419 420 402 401 382 404 393 417
400 400 400 400 430 434 389 344 413 370 401 410 430 397 398 389 406 376 412 407 427 394 407 404 401 381 389 402 411 421 389 406 413 418 405 405 394 401 397 366
400 400 400 400 393 404 404 396 430 397 407 399 440 368 405 374 386 382 416 379 381 394 382 381 432 387 385 428 402 423 368 395 410 405 411 425 412 422 416 386
400 400 400 400 413 427 367 448 370 401 451 374 445 406 439 430 404 385 394 375 373 408 372 408 399 398 380 376 417 382 389 397 414 440 440 416 414 414 396 397
400 400 400 400 445 418 424 418 389 388 372 389 404 414 412 394 378 402 407 361 402 372 392 398 381 390 401 381 414 414 411 380 397 394 403 415 390 401 417 394
400 400 400 400 403 392 439 393 371 397 396 411 451 403 417 386 382 386 397 392 401 388 377 385 416 377 416 433 382 418 417 348 417 413 385 436 365 426 406 380
400 400 400 400 425 428 387 410 388 343 419 424 405 435 399 366 391 395 406 392 356 376 397 423 387 374 391 419 425 381 414 427 416 378 412 390 390 439 401 410
400 400 400 400 399 387 398 398 370 385 372 399 416 415 404 381 399 373 412 369 387 435 409 381 396 380 384 392 383 404 422 383 382 384 388 403 387 383 387 420
400 400 400 400 428 445 387 388 422 414 408 442 397 384 393 405 404 425 416 386 415 396 430 423 388 411 374 409 402 409 376 383 389 396 414 384 360 389 416 417
