401 409 391 407 419 408 431 382 401 386 384 396 404 408 410 445 417 368 404 388 390 426 396 361 406 394 377 382 387 400 391 401 437 384 384 395 422 386 429 374 379 399 383 388 409 414 402 395
427 408 395 424 382 403 413 400 389 407 389 388 380 426 389 423 408 395 413 405 403 372 401 418 410 420 430 408 439 370 395 350 416 402 434 393 359 426 373 375 396 413 390 404 362 435 399 402
412 403 404 381 398 409 421 398 402 407 411 404 395 390 422 406 400 470 418 417 403 380 423 398 401 421 420 405 400 442 411 379 415 403 401 414 405 440 404 405 423 389 420 399 424 383 408 368
391 400 410 439 437 373 385 425 409 373 410 377 383 375 395 445 408 398 450 391 397 395 408 394 429 394 411 404 383 381 399 354 400 402 403 398 407 393 413 367 418 382 410 391 392 384 427 378
376 404 405 401 381 387 418 379 412 415 403 376 438 403 404 393 381 395 404 383 402 423 409 398 421 418 418 384 364 416 401 393 410 391 388 436 368 417 420 435 405 410 382 401 358 389 399 398
390 423 368 403 392 401 401 439 379 427 428 398 388 375 383 441 357 409 386 438 406 373 390 404 403 381 394 391 410 406 405 388 416 389 383 391 394 394 362 427 412 426 392 415 404 401 436 388
411 366 411 397 380 388 358 379 403 348 422 420 385 371 372 375 385 443 378 415 425 381 395 413 387 425 443 399 384 412 407 385 397 402 410 423 390 374 368 437 392 392 449 422 445 397 386 389
413 408 408 445 427 378 409 412 385 448 424 441 398 380 416 396 388 398 404 403 396 409 458 424 390 441 390 369 372 359 423 378 371 389 396 375 388 400 413 381 411 405 411 389 377 419 412 386
384 414 440 407 450 406 407 410 423 383 464 546 464 442 421 435 431 399 441 378 372 427 413 377 422 417 415 391 374 366 396 397 390 389 418 377 385 440 387 387 421 364 432 374 383 374 381 385
419 399 428 415 375 400 388 392 409 474 702 897 873 566 467 397 399 400 416 377 397 397 399 395 389 402 373 432 400 363 394 419 396 397 354 428 401 360 391 429 408 370 389 405 442 405 415 393
401 380 373 372 388 425 399 425 429 542 996 1672 1448 808 514 435 405 408 411 445 379 363 390 400 388 419 412 399 401 438 440 435 393 425 377 363 434 418 414 429 434 406 406 412 417 404 373 450
385 388 412 399 411 449 429 391 420 526 1004 1458 1291 698 467 412 415 417 376 393 379 425 418 371 411 403 403 414 388 394 387 387 379 424 412 396 367 446 401 405 414 435 394 353 394 400 389 430
391 407 384 416 387 417 403 404 412 418 616 847 763 567 441 387 424 396 412 425 378 384 399 396 367 414 404 405 407 415 384 407 392 391 383 425 351 386 414 394 387 421 382 395 409 390 390 402
420 382 411 399 393 374 435 412 407 403 474 464 444 409 403 407 360 406 406 422 394 430 441 389 395 420 425 400 423 369 419 409 418 410 414 391 428 359 406 388 439 378 403 400 417 400 379 398
424 416 386 375 375 398 397 393 390 405 430 427 397 418 396 426 421 419 445 421 419 429 380 394 394 418 401 376 385 397 391 391 371 403 375 393 388 394 429 392 392 351 383 405 394 416 395 417
406 422 395 419 391 385 423 373 382 433 404 408 405 400 440 401 429 400 387 395 401 452 388 409 370 412 398 408 402 391 402 401 421 399 398 375 418 397 382 425 419 400 402 374 353 403 370 413
393 405 390 409 416 403 416 416 397 366 413 388 380 363 365 427 436 427 441 362 415 372 371 413 419 382 367 369 396 418 440 409 380 378 401 413 359 405 387 417 366 419 429 428 431 402 402 378
399 384 412 415 397 432 373 388 434 395 414 349 430 386 386 419 401 365 427 381 393 387 391 391 392 390 450 406 412 388 436 411 403 391 418 366 386 393 407 403 370 412 391 389 402 393 391 392
413 400 404 386 423 402 385 421 372 385 416 391 393 392 400 409 412 386 390 360 390 409 400 423 394 405 417 377 427 372 395 367 410 406 438 365 110 107 411 419 416 382 412 385 386 394 390 388
420 401 362 384 390 445 404 389 408 354 430 393 381 416 384 378 416 439 393 398 397 408 391 402 384 397 416 370 414 434 388 410 468 507 454 441 116 120 414 388 397 387 451 392 417 429 397 404
408 431 376 405 409 409 384 418 409 380 379 439 388 369 408 378 399 410 382 372 437 374 377 399 408 398 382 418 378 384 417 452 528 615 548 460 92 86 411 420 392 385 397 421 398 395 397 394
410 392 402 395 385 401 406 366 405 405 397 379 387 413 382 419 392 407 341 411 403 368 419 390 377 427 427 421 417 423 368 421 522 564 511 429 98 85 398 345 420 400 344 400 404 398 413 415
412 367 358 385 418 363 390 388 397 368 411 395 418 403 399 420 426 410 386 407 421 416 432 423 393 442 414 414 404 376 362 422 452 487 420 410 92 113 385 384 371 397 420 376 392 428 384 359
381 416 401 382 387 425 373 428 392 412 379 383 448 397 381 410 386 381 383 389 427 367 408 368 412 390 413 395 419 414 409 414 396 401 390 413 408 397 378 399 410 416 388 414 376 391 379 405
382 385 421 421 367 421 417 419 391 427 412 374 358 380 410 465 374 411 403 404 414 421 402 436 417 424 425 382 433 383 404 396 383 399 370 412 398 387 404 407 398 363 409 406 439 446 424 411
409 391 393 383 386 383 425 434 343 400 358 371 396 394 462 402 382 369 410 384 392 372 423 409 423 389 402 393 380 412 364 387 374 402 370 397 382 390 391 439 381 425 392 459 404 420 372 430
398 384 401 433 388 404 424 421 381 369 420 411 416 421 402 414 389 396 403 388 396 433 399 417 405 375 415 363 408 398 383 414 391 439 364 428 420 409 376 375 357 405 395 418 405 412 368 403
408 422 348 423 364 402 404 442 411 402 384 382 372 395 383 424 379 416 396 383 403 363 407 399 389 405 411 420 402 390 411 363 433 393 408 431 386 393 405 383 422 365 391 407 405 389 430 428
401 415 375 420 406 416 414 406 399 371 365 375 416 403 388 386 414 398 431 392 379 357 383 407 370 413 412 375 408 371 402 390 412 378 395 409 389 391 384 419 404 414 416 409 407 387 399 411
374 380 414 434 410 401 429 420 428 416 404 416 430 421 368 433 391 376 375 406 354 375 402 412 431 400 385 383 414 401 405 385 382 386 403 406 429 413 402 424 370 384 411 418 401 370 372 405
409 360 391 398 420 422 391 380 395 387 385 412 400 348 399 409 373 429 407 400 388 419 420 384 352 424 396 358 421 347 386 368 370 399 445 381 424 382 379 401 362 431 382 369 395 392 382 406
430 394 384 418 419 385 395 382 369 415 409 428 435 345 373 395 435 399 417 382 425 428 426 418 391 435 385 381 383 402 425 400 410 397 412 402 375 453 417 418 411 387 396 413 425 409 387 395
