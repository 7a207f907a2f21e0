401 409 391 407 419 408 431 382 401 386 384 396 404 408 410 445 417 368 404 388 390 426 396 361 406 394 377 382 387 400 391 401 437 384 384 395 422 386 429 374 379 399 383 388
409 414 402 395 427 408 395 424 382 403 413 400 389 407 389 388 380 426 389 423 408 395 413 405 403 372 401 418 410 420 430 408 439 370 395 350 416 402 434 393 359 426 373 375
396 413 390 404 362 435 399 402 412 403 404 381 398 409 421 398 402 407 411 404 395 390 422 406 400 470 418 417 403 380 423 398 401 421 420 405 400 442 411 379 415 403 401 414
405 440 404 405 423 389 420 399 424 383 408 368 391 400 410 439 437 373 385 425 409 373 410 378 383 375 395 445 408 398 450 391 397 395 409 394 429 394 411 404 383 381 399 354
400 402 403 398 407 393 414 371 425 388 412 391 392 384 427 378 376 404 405 401 383 393 425 383 413 415 403 376 438 403 404 393 381 396 408 390 409 426 409 398 421 418 418 384
364 416 401 393 410 393 403 491 457 498 456 443 406 410 382 401 358 389 400 405 425 505 457 456 407 403 401 439 379 427 428 398 389 388 430 535 436 448 395 439 406 373 390 404
403 381 394 391 411 420 503 728 1023 904 606 440 399 394 362 427 412 427 397 465 631 922 1055 727 511 379 412 397 380 388 358 380 415 426 742 1015 922 616 429 381 385 443 378 415
425 381 395 414 390 472 778 1517 2309 2124 1149 542 415 403 410 423 390 375 384 604 1123 2078 2468 1562 781 442 389 390 413 408 408 448 465 644 1435 2331 2140 1308 615 453 391 377 415 396
388 398 404 403 401 485 1009 2274 3539 3273 1580 620 400 361 423 378 371 390 424 628 1576 3158 3608 2173 938 480 416 389 377 419 412 390 442 862 2147 3514 3430 1757 722 446 424 370 403 425
368 405 415 434 436 460 882 1828 2896 2708 1398 583 445 419 415 391 374 367 418 607 1354 2611 3024 1827 801 503 391 387 421 364 433 377 430 724 1704 2871 2792 1489 689 446 377 400 388 391
402 407 409 357 398 415 616 991 1442 1308 817 460 406 398 399 395 389 402 382 521 794 1242 1432 1029 567 421 355 428 401 360 391 431 427 510 927 1427 1426 849 519 405 401 380 373 372
388 425 399 424 416 408 424 570 639 614 535 448 406 408 411 445 379 363 392 417 467 606 626 520 436 444 441 435 393 425 377 363 439 448 526 642 633 496 427 415 417 404 373 450
385 388 412 399 411 449 433 403 428 418 434 384 381 367 411 408 415 417 376 395 386 444 440 383 415 403 403 414 388 394 387 387 380 427 424 416 386 456 403 405 414 435 394 353
394 400 389 430 391 407 384 416 388 418 404 404 407 368 391 405 393 425 418 386 425 397 413 426 378 384 399 396 367 414 404 405 407 415 385 408 393 391 383 425 351 386 414 394
387 421 382 395 409 390 390 402 420 382 411 399 393 374 435 412 406 394 433 387 380 385 399 407 360 406 406 422 394 430 441 389 395 420 425 400 423 369 419 409 418 410 414 391
428 359 406 388 439 378 403 400 417 400 379 398 424 416 386 375 375 398 397 393 390 404 427 421 392 416 395 426 421 419 445 421 419 429 380 394 394 418 401 376 385 397 391 391
371 403 375 393 388 394 429 392 392 351 383 405 394 416 395 417 406 422 395 419 391 385 423 373 382 433 404 408 405 400 440 401 429 400 387 395 401 452 388 409 370 412 398 408
402 391 402 401 421 399 398 375 418 397 382 425 419 400 402 374 353 403 370 413 393 405 390 409 416 403 416 416 397 366 413 388 380 363 365 427 436 427 441 362 415 372 371 413
419 382 367 369 396 418 440 409 379 378 401 413 359 405 387 417 366 419 429 428 431 402 402 378 399 384 412 415 397 432 373 388 434 395 414 349 430 386 386 419 401 365 427 381
393 387 391 391 392 390 450 406 412 388 435 410 402 389 416 365 386 393 407 403 370 412 391 389 402 393 391 392 413 400 404 386 423 402 385 421 372 385 416 391 393 392 400 409
412 386 390 360 390 409 400 423 394 405 417 377 427 372 394 363 394 380 419 359 409 407 411 419 416 382 412 385 386 394 390 388 420 401 362 384 390 445 404 389 408 354 430 393
381 416 384 378 416 439 393 398 397 408 391 402 384 397 416 370 414 434 386 392 402 399 378 416 412 420 414 388 397 387 451 392 417 429 397 404 408 431 376 405 409 409 384 418
409 380 379 439 388 369 408 378 399 410 382 372 437 374 377 399 408 398 382 418 378 384 413 420 409 418 408 416 386 386 411 420 392 385 397 421 398 395 397 394 410 392 402 395
385 401 406 366 405 405 397 379 387 413 382 419 392 407 341 411 403 368 420 391 378 428 429 421 417 422 366 397 428 411 403 395 393 385 398 345 420 400 344 400 404 398 413 415
412 367 358 385 418 363 390 388 397 368 411 395 418 403 399 420 426 410 386 410 433 441 460 438 397 443 414 414 404 376 361 413 420 433 384 398 391 413 385 384 371 397 420 376
392 428 384 359 381 416 401 382 387 425 373 428 392 412 379 383 448 397 384 436 493 608 628 521 464 372 409 368 412 390 413 395 419 414 408 413 391 393 385 411 408 397 378 399
410 416 388 414 376 391 379 405 382 385 421 421 367 421 417 419 391 428 426 486 837 1434 1569 1119 533 433 405 404 414 421 402 436 417 424 425 382 433 383 404 396 383 399 370 412
398 387 404 407 398 363 409 406 439 446 424 411 409 391 393 383 386 384 457 712 1438 2868 2930 1755 773 444 466 402 382 369 410 384 392 372 423 409 423 389 402 393 380 412 364 387
374 402 370 397 382 390 391 439 381 425 392 459 404 420 372 430 398 387 437 751 1697 3248 3510 2075 807 425 424 411 416 421 402 414 389 396 403 388 396 433 399 417 405 375 415 363
408 398 383 414 391 439 364 428 420 409 376 375 357 405 395 418 405 413 387 580 1172 2076 2024 1376 603 435 406 442 411 402 384 382 372 395 383 424 379 416 396 383 403 363 407 399
389 405 411 420 402 390 411 363 433 393 408 431 386 393 405 383 422 366 397 457 623 850 944 704 473 425 376 420 406 416 414 406 399 371 365 375 416 403 388 386 414 398 431 392
379 357 383 407 370 413 412 375 408 371 402 390 412 378 395 409 389 391 385 427 435 482 489 447 417 388 399 411 374 380 414 434 410 401 429 420 428 416 404 416 430 421 368 433
391 376 375 406 354 375 402 412 431 400 385 383 414 401 405 385 382 386 403 407 431 418 407 427 371 384 411 418 401 370 372 405 409 360 391 398 420 422 391 380 395 387 385 412
400 348 399 409 373 429 407 400 388 419 420 384 352 424 396 358 421 347 386 368 370 399 445 382 424 382 379 401 362 431 382 369 395 392 382 406 430 394 384 418 419 385 395 382
369 415 409 428 435 345 373 395 435 399 417 382 425 428 426 418 391 435 385 381 383 402 426 400 410 397 412 402 375 453 417 418 411 387 396 413 425 409 387 395 378 391 395 386
406 440 387 369 385 422 378 421 422 394 370 409 381 400 437 405 361 398 377 435 405 386 401 394 379 373 397 384 392 410 421 384 405 377 356 420 430 387 375 366 392 416 407 371
