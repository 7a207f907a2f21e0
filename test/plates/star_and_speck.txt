402 425 381 420 395 395 438 403 399 415 423 399 412 381 393 391 373 370 367 395 397 394 401 373 398 405 415 383 392 360 390 356 372 422 356 416 407 394 409 411 421 395 388 388 380 399 384 421
363 378 381 358 438 352 394 389 433 360 421 385 397 387 413 377 398 407 437 352 431 419 390 406 391 433 404 396 395 396 396 382 441 362 328 398 397 407 396 397 407 419 391 393 439 411 380 446
416 388 377 406 383 379 374 390 422 391 371 413 401 417 424 397 397 399 377 413 427 403 395 395 384 384 392 383 391 368 407 401 377 354 400 422 385 390 389 413 382 420 394 418 401 395 370 386
395 413 405 386 408 420 397 391 392 416 411 381 407 390 385 425 416 386 402 410 387 398 413 364 407 415 410 373 406 383 411 412 404 385 388 417 382 410 410 394 448 401 443 360 355 420 413 394
399 362 387 379 396 418 401 407 386 391 402 394 425 382 438 380 421 385 433 403 408 415 387 379 359 424 386 388 399 440 365 405 392 411 364 392 417 431 432 383 401 398 372 371 415 405 397 424
380 411 400 399 410 404 405 405 439 394 421 412 393 416 383 423 384 390 406 417 418 418 396 381 411 406 381 419 404 381 409 373 382 408 369 401 373 415 385 404 370 393 419 409 363 418 418 392
428 379 398 422 426 426 378 364 409 374 403 379 424 417 411 400 401 394 408 405 409 391 438 406 428 427 382 366 425 392 402 395 403 376 398 391 400 353 416 407 365 385 401 413 400 428 400 380
386 415 388 417 420 412 420 397 407 414 437 413 410 383 372 403 409 393 427 419 421 388 370 411 406 415 408 425 394 413 382 354 391 430 366 420 386 392 401 404 381 403 409 417 385 431 438 448
373 403 363 408 411 377 369 408 446 505 623 552 484 426 406 432 377 355 409 388 406 414 412 429 427 367 399 440 392 419 399 392 432 421 395 418 374 1285 418 401 379 409 407 426 419 394 390 397
395 429 432 427 408 395 419 403 481 640 916 937 604 422 403 434 429 393 390 398 381 401 394 370 388 395 383 378 418 438 394 392 410 395 384 428 379 385 387 382 395 412 429 413 401 375 399 381
398 420 404 396 385 400 403 393 476 749 955 953 634 495 419 411 408 406 406 368 405 412 371 416 413 370 391 394 389 408 374 396 405 414 401 395 414 360 419 394 375 391 363 359 393 384 415 382
374 381 434 401 388 380 378 403 459 615 780 733 536 417 358 380 408 393 407 373 418 406 401 408 355 389 382 436 396 390 417 379 428 386 399 382 416 357 414 384 401 377 405 404 412 406 412 420
392 376 374 414 392 421 401 382 433 495 496 472 426 428 389 392 414 400 402 389 387 403 403 412 390 407 410 402 411 420 404 402 381 407 398 394 383 411 451 409 402 409 388 402 387 387 405 405
398 384 405 378 415 393 400 416 413 382 409 421 384 353 399 399 409 402 403 405 427 410 411 392 422 396 415 358 405 398 391 426 408 397 390 438 415 413 385 426 411 395 398 368 413 378 417 391
388 407 404 377 399 412 395 373 395 381 389 402 399 396 367 407 396 392 403 438 374 368 415 384 426 380 390 417 418 409 409 397 391 396 425 414 400 406 417 424 397 398 407 452 405 425 369 417
372 379 387 397 404 407 404 391 452 408 413 440 419 411 406 437 379 381 403 360 385 422 391 403 414 377 405 388 378 395 399 392 387 419 423 411 398 379 384 378 404 418 418 400 392 404 402 412
429 386 441 358 365 370 380 395 441 386 422 393 403 380 445 399 388 445 404 408 397 384 372 397 432 408 397 421 382 427 400 384 413 410 393 404 419 428 383 348 441 395 392 409 392 421 375 396
375 430 395 422 427 376 396 414 401 397 417 418 388 397 413 404 403 378 435 395 405 399 401 403 383 407 424 408 414 410 401 436 387 408 420 406 379 378 431 381 400 411 402 365 362 398 385 395
402 403 373 367 419 388 377 360 411 375 379 412 406 411 375 343 380 394 387 418 407 379 411 397 390 422 367 421 422 360 398 398 378 389 384 401 389 357 424 418 383 417 440 369 392 390 411 394
372 425 394 415 446 385 392 418 398 410 400 456 413 407 403 408 367 395 415 376 401 398 390 450 414 407 384 402 396 406 417 461 431 435 428 457 387 374 404 405 401 388 414 435 404 396 424 394
393 406 354 438 398 410 406 408 373 436 412 406 463 375 415 398 370 439 369 403 398 404 381 427 405 375 376 407 386 440 457 428 377 377 408 390 437 391 408 414 402 406 420 397 407 393 440 404
417 341 390 378 401 391 379 395 416 422 389 421 388 412 383 421 447 394 425 371 387 453 399 410 368 400 385 427 408 516 476 488 391 399 425 398 374 410 419 409 420 372 437 414 358 438 391 410
360 387 364 417 395 382 393 423 384 411 376 367 390 394 404 419 392 393 415 409 399 405 356 389 368 393 418 369 438 449 495 471 448 393 359 407 397 413 412 376 404 402 399 402 406 389 397 420
379 398 380 379 392 404 430 396 419 411 401 338 403 401 379 403 429 377 390 418 364 379 406 419 424 415 446 409 383 427 463 448 377 411 384 396 429 397 387 398 387 441 417 418 386 387 405 356
420 374 402 407 384 407 414 438 408 436 409 396 417 390 403 412 423 406 371 426 403 394 384 412 407 414 397 431 397 416 416 432 390 395 396 387 387 376 415 430 380 415 377 384 394 402 409 361
374 402 395 443 394 387 424 347 363 454 388 401 396 382 397 374 419 415 413 382 361 390 378 408 368 381 403 409 402 376 388 441 419 384 438 397 400 383 430 402 398 381 374 403 400 431 382 392
420 416 386 429 409 418 407 419 392 396 422 408 407 423 405 408 356 389 416 382 394 404 397 417 409 396 422 393 386 406 413 397 378 390 404 413 435 397 396 357 425 418 400 386 348 414 384 430
415 426 397 424 372 429 399 376 392 380 405 385 374 393 395 404 414 425 408 433 351 398 419 374 396 404 369 388 412 394 431 447 398 377 399 389 371 392 391 393 418 421 408 393 408 400 404 381
338 418 388 390 400 399 394 430 402 405 382 398 409 398 406 381 407 380 391 385 403 422 406 382 403 421 414 410 377 389 386 390 405 401 393 411 386 393 402 373 383 372 379 397 397 407 406 377
437 427 376 386 390 404 412 400 349 457 417 416 385 402 418 391 423 402 431 401 430 368 429 409 392 421 395 416 419 421 444 427 450 414 403 408 399 375 403 376 394 394 389 379 402 399 427 412
419 391 394 375 383 414 396 397 389 431 399 423 399 419 381 373 422 394 405 417 414 405 376 386 401 413 410 407 385 400 419 383 389 418 431 408 400 381 398 384 403 414 409 426 380 375 427 421
381 403 379 400 406 419 381 375 411 393 428 377 387 346 422 426 408 394 360 373 390 438 418 388 409 411 410 382 391 420 414 393 449 406 392 418 416 398 436 421 401 414 413 394 415 390 395 413
