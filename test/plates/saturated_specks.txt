395 405 410 394 4095 439 445 389 375 439 420 4095 412 396 420 423 424 4095 4095 393 393 407 4095 447 412 406 396 405 396 412 418 417 375 394 402 376 408 397 401 408
388 431 421 4095 410 415 385 393 414 348 374 407 413 382 417 445 404 399 402 380 411 404 415 429 401 404 407 435 4095 400 388 403 417 402 415 404 386 387 372 405
392 417 420 382 378 412 383 404 412 392 436 385 409 392 342 397 397 412 398 386 390 394 415 395 425 417 385 421 355 401 381 398 423 400 397 426 385 384 420 413
372 403 416 397 392 403 4095 386 417 369 399 443 379 399 355 384 377 401 390 437 382 400 405 413 418 369 444 394 386 367 391 365 404 388 407 384 4095 445 424 403
380 430 366 372 426 388 427 412 444 436 412 388 412 428 403 342 393 393 4095 393 423 375 409 360 357 380 385 382 386 412 412 402 404 386 380 372 392 377 394 415
411 427 381 356 378 440 414 391 427 392 434 392 392 414 4095 4095 439 409 4095 395 399 385 4095 425 4095 4095 406 403 385 419 427 391 382 410 402 423 410 397 372 412
402 375 370 363 412 391 333 382 387 398 401 393 415 421 395 432 397 383 403 371 394 379 391 4095 351 408 405 396 414 407 393 380 415 415 370 385 376 417 388 375
430 409 405 405 396 401 418 409 391 402 437 389 373 402 377 453 412 412 407 439 379 399 366 425 4095 435 394 379 386 416 383 405 385 386 389 432 378 406 416 385
370 430 435 395 376 417 399 383 392 352 4095 375 373 412 4095 434 346 4095 383 426 421 402 402 385 389 391 349 438 415 442 425 410 417 366 379 417 392 367 399 374
400 431 377 391 411 399 403 383 393 352 396 426 377 396 414 424 423 382 391 435 390 405 383 386 340 389 355 379 380 427 415 408 389 371 409 383 397 4095 396 399
379 421 410 414 432 367 4095 413 406 406 409 368 398 423 398 396 417 364 408 430 394 383 410 390 383 403 366 413 375 388 414 399 405 427 430 442 388 418 366 4095
426 385 409 416 396 387 430 373 403 419 404 432 430 409 435 4095 375 393 405 403 365 446 368 377 409 404 431 404 407 414 385 373 390 420 394 425 388 415 400 417
400 404 390 425 399 410 413 381 383 399 425 378 379 380 392 4095 383 410 378 399 376 396 410 359 401 404 398 405 408 373 397 413 426 372 388 372 399 378 380 415
445 358 433 381 4095 407 425 395 383 398 4095 382 408 400 403 400 412 416 394 393 356 382 369 413 4095 386 410 420 424 382 405 421 383 395 375 387 414 402 392 388
430 415 375 443 4095 397 390 388 413 370 400 393 435 408 4095 410 412 402 350 408 393 414 406 389 382 379 405 398 382 392 407 386 397 388 347 402 401 416 426 385
412 405 401 416 417 374 430 4095 386 386 395 377 422 408 382 416 405 401 419 398 395 410 363 376 410 421 366 400 386 394 412 430 435 419 413 403 362 408 376 4095
402 368 435 412 407 410 405 401 414 386 405 403 415 378 405 397 413 411 405 413 416 434 409 411 381 396 415 421 380 399 394 401 390 391 399 402 420 4095 381 416
410 4095 377 421 378 423 405 397 396 416 400 365 386 357 408 418 421 374 452 474 464 419 411 428 442 389 363 380 4095 400 372 358 413 416 390 396 401 393 389 388
388 425 408 420 437 354 398 419 396 388 408 389 383 394 401 400 418 406 434 636 700 679 530 416 372 404 429 363 385 408 386 410 399 378 395 389 411 349 408 426
403 405 389 407 397 374 376 353 408 403 422 405 414 373 362 388 394 421 498 773 1107 1066 712 478 398 398 370 377 394 408 4095 372 419 383 365 380 376 351 392 434
385 383 423 402 398 427 376 399 410 404 376 381 435 398 395 421 365 414 476 874 1176 1160 727 485 416 401 393 405 395 390 412 417 373 380 384 4095 372 431 401 403
417 385 407 408 426 4095 428 412 405 421 395 396 417 393 422 427 405 412 452 626 907 804 604 453 387 387 386 442 407 428 441 420 426 391 386 429 429 380 423 406
416 419 438 388 400 425 395 411 4095 366 389 418 389 370 390 402 410 409 430 449 520 507 449 423 429 396 422 423 377 384 403 373 438 363 376 416 386 415 381 422
389 415 420 371 383 366 378 419 400 417 429 421 415 392 393 407 418 423 409 405 418 452 415 443 387 418 405 416 386 407 399 395 377 372 394 412 406 405 407 374
422 402 386 390 420 405 368 443 371 435 418 381 426 426 422 414 407 405 390 407 428 400 441 370 401 371 366 406 394 390 380 396 369 397 390 376 409 364 4095 406
411 403 417 396 379 408 385 394 403 382 420 370 425 400 435 423 414 407 403 373 390 382 387 398 385 404 396 392 409 410 374 395 459 401 410 383 420 431 412 398
401 363 413 395 409 4095 405 443 419 388 413 413 402 429 394 366 380 409 381 404 371 408 396 383 390 395 419 406 397 404 418 410 436 386 417 403 388 413 417 420
410 383 404 408 434 403 4095 432 402 392 407 416 404 368 393 421 386 418 404 385 417 358 359 370 4095 395 413 399 403 390 393 420 416 374 412 441 416 382 416 405
395 420 425 391 4095 393 401 432 392 412 406 402 379 4095 379 415 399 404 392 4095 381 401 399 406 395 416 404 403 396 400 414 387 377 4095 409 4095 406 375 382 401
400 376 410 363 425 380 390 380 374 395 363 394 404 395 400 372 364 375 422 407 365 434 413 422 421 426 367 402 385 439 414 401 396 359 403 384 4095 415 399 393
422 390 422 405 395 408 435 369 415 415 396 430 414 411 381 412 375 411 443 383 431 379 402 415 372 407 385 389 417 399 409 401 408 431 403 4095 401 415 410 358
399 409 452 389 395 378 399 366 384 399 371 395 387 426 432 442 403 414 447 388 434 383 4095 370 393 397 396 362 403 395 430 412 358 403 422 399 387 374 393 382
395 394 426 381 407 379 406 421 389 377 401 4095 388 409 402 414 373 416 426 384 440 405 375 379 386 4095 396 407 397 394 382 360 387 376 418 353 423 344 397 401
379 381 418 379 399 401 414 376 427 4095 421 4095 422 399 416 388 418 401 363 450 387 410 397 392 393 4095 419 419 368 417 371 447 408 423 401 403 386 440 394 422
384 398 393 4095 390 413 414 369 392 374 422 376 410 4095 399 362 434 4095 414 422 381 381 435 439 384 399 420 398 427 413 399 414 391 426 387 427 451 366 435 371
4095 437 422 414 408 404 410 397 395 376 436 400 439 416 410 379 396 402 398 395 355 393 396 391 394 4095 384 4095 382 390 384 397 390 441 380 428 391 4095 451 400
401 4095 4095 396 403 405 379 382 416 395 401 414 403 404 379 401 367 436 385 435 391 398 427 405 405 395 396 386 385 365 398 385 429 443 439 377 394 398 370 432
415 407 440 411 395 407 392 411 375 411 395 392 393 399 366 413 397 437 401 420 400 398 377 392 389 353 395 387 407 422 4095 425 426 416 394 403 434 432 424 366
356 437 415 428 413 395 410 400 431 4095 382 386 422 419 407 408 376 384 412 364 411 413 414 418 440 407 385 367 356 403 419 368 405 387 396 406 402 377 416 399
364 417 433 393 434 369 396 427 428 412 423 393 416 421 420 409 418 410 414 370 413 382 394 402 406 375 391 406 393 402 406 406 390 405 413 376 417 381 409 414
