414 414 387 413 401 422 389 428 397 403 401 402 381 413 391 424 397 378 362 378 415 400 420 415 412 376 402 380 428 389 406 391 nan nan nan nan nan nan nan nan nan nan nan nan nan nan nan nan nan nan nan nan nan nan nan nan nan nan nan nan nan nan nan nan 416 431 404 377 401 410 388 408 414 384 433 382 391 398 397 381 428 400 390 381 409 404 388 406 438 400 372 411 432 397 386 411
394 418 408 405 392 416 404 389 408 389 426 403 398 414 388 392 416 431 413 362 398 420 384 404 395 423 418 416 354 437 397 403 nan nan nan nan nan nan nan nan nan nan nan nan nan nan nan nan nan nan nan nan nan nan nan nan nan nan nan nan nan nan nan nan 400 384 421 400 424 419 408 403 394 351 396 394 393 416 393 383 415 379 418 407 417 431 429 412 400 442 404 404 394 390 425 427
422 371 415 371 370 429 405 440 434 370 367 435 382 395 411 424 415 375 401 401 429 390 425 424 400 395 426 435 377 364 399 412 nan nan nan nan nan nan nan nan nan nan nan nan nan nan nan nan nan nan nan nan nan nan nan nan nan nan nan nan nan nan nan nan 381 423 421 407 416 379 390 413 380 366 359 430 399 401 406 430 374 381 391 443 372 373 400 388 423 404 399 431 363 371 422 371
390 392 438 406 408 421 382 422 408 353 379 377 414 409 428 415 367 364 380 400 362 374 403 376 400 402 365 413 420 396 405 403 nan nan nan nan nan nan nan nan nan nan nan nan nan nan nan nan nan nan nan nan nan nan nan nan nan nan nan nan nan nan nan nan 390 383 395 404 405 394 373 383 414 400 398 396 433 397 409 391 415 380 409 412 394 394 412 444 429 398 431 377 404 425 395 411
421 394 419 353 398 407 386 380 396 402 400 401 338 392 411 408 417 420 442 398 478 413 400 376 399 424 437 411 385 415 379 373 nan nan nan nan nan nan nan nan nan nan nan nan nan nan nan nan nan nan nan nan nan nan nan nan nan nan nan nan nan nan nan nan 398 407 399 415 379 413 430 379 382 385 436 370 393 373 405 414 423 380 382 428 404 405 359 392 345 398 406 411 398 420 424 397
415 431 442 370 416 428 419 379 406 400 403 399 375 397 406 416 423 403 407 387 400 401 373 421 383 436 430 401 410 402 405 360 nan nan nan nan nan nan nan nan nan nan nan nan nan nan nan nan nan nan nan nan nan nan nan nan nan nan nan nan nan nan nan nan 432 403 396 408 377 371 428 406 399 426 409 372 399 391 421 387 400 419 388 395 421 408 411 396 376 402 426 374 399 412 406 402
414 430 387 390 418 383 387 446 424 377 403 416 426 417 383 389 420 402 385 411 408 382 388 405 416 404 386 360 384 374 398 379 nan nan nan nan nan nan nan nan nan nan nan nan nan nan nan nan nan nan nan nan nan nan nan nan nan nan nan nan nan nan nan nan 389 378 417 376 393 386 386 392 398 368 384 411 399 380 390 424 425 371 430 420 392 410 409 448 393 340 403 402 345 396 413 405
395 389 392 413 421 400 385 397 377 398 419 396 416 364 447 408 385 397 376 400 383 428 416 410 391 382 384 427 374 404 392 400 nan nan nan nan nan nan nan nan nan nan nan nan nan nan nan nan nan nan nan nan nan nan nan nan nan nan nan nan nan nan nan nan 430 406 430 411 409 407 431 421 376 403 366 393 396 416 430 443 510 544 464 406 398 430 402 404 400 410 399 424 429 407 370 425
405 402 357 413 409 340 412 452 432 408 396 388 433 414 388 374 413 393 440 420 404 413 408 382 411 423 390 392 409 397 426 417 nan nan nan nan nan nan nan nan nan nan nan nan nan nan nan nan nan nan nan nan nan nan nan nan nan nan nan nan nan nan nan nan 376 373 385 370 400 442 398 414 404 397 437 410 375 406 413 561 760 817 609 440 412 409 387 398 424 451 410 386 418 387 386 397
366 473 407 401 414 377 347 411 415 399 386 407 388 425 399 415 365 384 385 408 382 387 375 394 367 377 410 414 434 423 427 412 nan nan nan nan nan nan nan nan nan nan nan nan nan nan nan nan nan nan nan nan nan nan nan nan nan nan nan nan nan nan nan nan 382 380 377 412 412 394 397 385 405 419 373 387 416 413 457 665 895 980 722 483 396 395 399 376 400 400 400 406 415 441 354 441
402 414 394 406 392 399 441 409 380 424 396 379 373 416 400 414 369 373 396 412 391 426 397 380 411 413 409 406 371 410 394 370 nan nan nan nan nan nan nan nan nan nan nan nan nan nan nan nan nan nan nan nan nan nan nan nan nan nan nan nan nan nan nan nan 418 394 399 406 403 401 363 400 449 364 389 389 408 387 444 609 825 902 702 475 408 396 390 369 400 414 362 363 404 434 428 407
379 437 400 384 379 425 399 419 379 409 385 420 368 420 382 394 376 430 398 400 385 391 399 397 395 406 421 413 403 402 382 416 nan nan nan nan nan nan nan nan nan nan nan nan nan nan nan nan nan nan nan nan nan nan nan nan nan nan nan nan nan nan nan nan 385 409 381 409 359 440 422 404 437 407 401 384 405 392 405 427 598 616 525 405 404 366 416 390 382 382 384 414 381 377 422 368
394 400 393 416 391 404 396 434 409 426 411 385 397 405 393 368 401 390 407 394 409 379 378 396 413 386 386 380 350 414 389 366 nan nan nan nan nan nan nan nan nan nan nan nan nan nan nan nan nan nan nan nan nan nan nan nan nan nan nan nan nan nan nan nan 413 429 379 401 437 352 412 408 393 413 408 390 410 396 424 428 424 483 415 414 396 424 385 385 410 369 397 414 434 370 370 386
410 417 390 425 387 410 395 436 428 424 389 368 391 390 386 386 392 410 425 421 431 358 414 450 422 417 419 398 395 390 390 396 nan nan nan nan nan nan nan nan nan nan nan nan nan nan nan nan nan nan nan nan nan nan nan nan nan nan nan nan nan nan nan nan 393 398 427 385 416 398 391 404 389 369 423 417 392 376 381 438 386 392 443 361 378 382 389 358 404 374 373 408 381 409 385 434
377 407 378 429 363 394 404 393 397 391 390 407 439 411 410 389 383 403 387 435 401 433 396 425 371 437 376 406 398 399 417 383 nan nan nan nan nan nan nan nan nan nan nan nan nan nan nan nan nan nan nan nan nan nan nan nan nan nan nan nan nan nan nan nan 338 421 390 417 402 355 399 420 421 421 390 376 409 379 429 398 417 409 419 410 410 406 385 368 367 426 387 410 362 393 447 442
415 407 416 445 377 402 391 341 404 423 389 379 430 389 396 391 396 406 419 410 446 378 407 398 450 368 400 421 385 402 404 411 nan nan nan nan nan nan nan nan nan nan nan nan nan nan nan nan nan nan nan nan nan nan nan nan nan nan nan nan nan nan nan nan 435 420 401 422 390 385 426 371 409 391 394 401 390 428 385 378 373 402 404 400 404 378 408 419 370 396 401 394 384 388 379 435
374 380 369 405 380 414 403 409 416 401 392 403 421 383 395 435 408 428 415 366 393 375 406 399 416 407 393 425 373 366 420 410 nan nan nan nan nan nan nan nan nan nan nan nan nan nan nan nan nan nan nan nan nan nan nan nan nan nan nan nan nan nan nan nan 392 389 406 436 399 444 398 409 373 401 398 389 372 390 408 416 437 359 438 420 400 428 407 368 415 372 416 375 365 421 390 387
438 402 433 396 398 359 427 392 421 387 361 407 422 354 376 427 434 393 406 413 409 377 423 436 403 404 388 412 414 389 365 371 nan nan nan nan nan nan nan nan nan nan nan nan nan nan nan nan nan nan nan nan nan nan nan nan nan nan nan nan nan nan nan nan 440 374 398 422 417 377 386 393 418 418 369 395 404 422 413 427 391 386 404 406 450 401 397 379 405 391 413 398 383 381 387 399
343 385 398 372 413 393 413 405 392 426 418 374 395 372 388 398 389 395 410 423 411 420 387 392 420 388 410 402 412 424 403 389 nan nan nan nan nan nan nan nan nan nan nan nan nan nan nan nan nan nan nan nan nan nan nan nan nan nan nan nan nan nan nan nan 408 417 391 397 418 436 389 417 421 413 403 405 377 396 383 389 404 440 406 392 425 380 418 384 407 440 398 386 397 412 355 442
378 409 412 383 394 422 391 413 399 399 403 407 396 428 412 412 357 367 416 414 406 424 362 397 414 417 422 415 397 428 386 392 nan nan nan nan nan nan nan nan nan nan nan nan nan nan nan nan nan nan nan nan nan nan nan nan nan nan nan nan nan nan nan nan 412 401 400 381 402 392 398 412 400 413 396 427 436 395 402 397 391 423 404 350 425 414 370 403 393 405 400 453 421 444 422 395
426 435 391 411 414 413 417 363 422 422 395 437 419 498 500 493 450 419 429 388 386 385 420 392 408 392 383 391 399 389 428 414 nan nan nan nan nan nan nan nan nan nan nan nan nan nan nan nan nan nan nan nan nan nan nan nan nan nan nan nan nan nan nan nan 385 408 413 418 399 384 390 413 388 406 407 418 383 429 371 423 408 427 393 409 385 392 368 406 392 425 437 380 428 410 379 367
401 393 423 390 434 371 402 408 435 418 392 422 475 640 783 731 523 409 410 414 388 418 377 390 390 379 378 407 393 400 399 382 nan nan nan nan nan nan nan nan nan nan nan nan nan nan nan nan nan nan nan nan nan nan nan nan nan nan nan nan nan nan nan nan 400 409 394 419 389 370 377 391 379 393 401 405 387 427 417 405 421 399 405 425 411 403 371 394 386 415 404 407 369 410 411 430
422 359 438 443 424 408 394 379 399 428 413 425 546 862 1184 1156 691 471 430 390 379 402 390 397 407 400 417 435 371 344 389 364 nan nan nan nan nan nan nan nan nan nan nan nan nan nan nan nan nan nan nan nan nan nan nan nan nan nan nan nan nan nan nan nan 392 411 372 404 407 401 398 420 397 428 394 386 419 416 372 378 398 417 396 394 397 428 362 391 383 410 432 427 406 396 425 395
387 415 416 420 370 394 394 406 404 377 374 400 515 978 1317 1127 719 478 427 432 418 380 411 380 408 398 431 387 427 418 376 373 nan nan nan nan nan nan nan nan nan nan nan nan nan nan nan nan nan nan nan nan nan nan nan nan nan nan nan nan nan nan nan nan 428 390 441 392 389 407 400 389 419 414 424 375 424 363 408 393 387 410 382 390 383 422 424 402 404 391 425 419 390 382 429 379
415 425 371 409 415 423 433 387 413 411 431 421 495 652 904 829 598 416 393 406 388 424 419 397 431 411 413 410 441 387 424 415 nan nan nan nan nan nan nan nan nan nan nan nan nan nan nan nan nan nan nan nan nan nan nan nan nan nan nan nan nan nan nan nan 391 385 418 358 378 374 433 378 404 404 407 409 423 409 392 405 409 413 428 397 391 357 414 397 420 381 399 387 383 378 398 388
419 411 416 394 414 398 374 383 400 415 376 443 423 461 537 505 455 380 415 409 450 398 411 432 388 420 408 390 384 449 404 417 nan nan nan nan nan nan nan nan nan nan nan nan nan nan nan nan nan nan nan nan nan nan nan nan nan nan nan nan nan nan nan nan 408 380 379 433 379 401 411 400 420 425 399 418 427 408 436 385 435 387 409 414 421 463 400 426 364 410 368 354 380 422 402 398
396 380 383 404 347 417 397 397 389 425 394 423 379 417 433 424 403 378 432 372 434 444 384 415 429 375 386 435 424 427 393 395 nan nan nan nan nan nan nan nan nan nan nan nan nan nan nan nan nan nan nan nan nan nan nan nan nan nan nan nan nan nan nan nan 383 421 393 406 392 385 436 388 404 405 412 413 372 408 378 398 416 359 417 414 374 430 423 389 379 416 387 359 387 408 426 387
397 399 398 397 419 408 425 366 423 384 381 404 412 423 381 408 424 375 437 397 363 389 417 397 416 412 396 370 408 376 413 411 nan nan nan nan nan nan nan nan nan nan nan nan nan nan nan nan nan nan nan nan nan nan nan nan nan nan nan nan nan nan nan nan 390 393 411 391 451 411 373 410 419 354 416 386 395 392 368 392 399 396 375 397 400 378 421 404 420 395 407 429 410 397 395 416
403 387 389 415 384 400 409 361 422 395 387 418 399 402 416 417 406 412 379 386 420 397 386 426 427 410 400 430 394 381 403 393 nan nan nan nan nan nan nan nan nan nan nan nan nan nan nan nan nan nan nan nan nan nan nan nan nan nan nan nan nan nan nan nan 373 382 441 422 371 430 420 370 399 407 351 388 391 421 390 406 410 376 372 413 414 418 399 384 363 440 363 401 403 365 398 410
410 385 386 395 405 400 328 375 386 392 409 380 362 399 408 414 424 413 402 423 415 361 445 406 398 390 392 377 411 389 408 370 nan nan nan nan nan nan nan nan nan nan nan nan nan nan nan nan nan nan nan nan nan nan nan nan nan nan nan nan nan nan nan nan 411 377 406 394 413 423 409 412 400 367 405 424 421 401 433 376 425 407 406 409 437 382 425 409 399 399 381 398 417 414 396 426
392 402 427 386 404 417 427 418 371 430 388 420 394 408 374 439 396 436 415 415 368 387 419 405 403 435 406 392 396 383 406 409 nan nan nan nan nan nan nan nan nan nan nan nan nan nan nan nan nan nan nan nan nan nan nan nan nan nan nan nan nan nan nan nan 379 399 401 401 385 388 385 393 409 415 421 418 355 387 380 407 378 407 428 388 399 420 384 391 419 394 419 377 410 408 372 389
389 411 389 402 376 435 419 408 393 404 369 401 355 385 401 436 420 420 438 403 416 394 412 403 354 397 434 380 412 430 396 406 nan nan nan nan nan nan nan nan nan nan nan nan nan nan nan nan nan nan nan nan nan nan nan nan nan nan nan nan nan nan nan nan 394 410 388 393 412 398 400 388 424 388 370 372 402 397 404 406 416 431 396 390 381 424 347 398 434 370 385 403 416 419 391 408
