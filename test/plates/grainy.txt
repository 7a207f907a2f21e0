395 366 370 326 358 310 358 353 390 376 387 366 375 431 409 398 392 396 430 468 420 367 414 393 402 375 412 370 393 390 433 400 404 465 385 419 423 425 358 344 445 429 436 410 423 417 434 437 429 389 397 432 426 406 430 467 415 413 410 431 388 360 413 398
400 431 395 378 406 427 383 391 423 371 376 386 348 410 450 395 368 338 517 456 443 390 367 371 399 464 376 358 368 374 376 378 390 389 414 401 407 418 393 392 380 407 420 383 437 414 447 421 415 388 394 347 361 344 412 432 441 433 394 442 449 421 415 392
356 408 388 391 405 428 390 421 408 371 387 383 393 401 405 322 332 405 459 408 403 364 409 468 438 453 401 350 362 416 376 385 450 419 374 412 353 434 384 343 367 415 410 339 362 429 434 382 438 386 377 397 390 376 368 368 392 376 397 403 422 403 378 360
371 392 409 379 438 438 434 414 409 433 418 397 369 364 375 353 374 394 415 413 392 417 430 433 446 462 439 419 416 426 437 421 386 379 351 364 346 379 311 309 366 355 423 356 374 372 344 364 438 386 378 386 361 336 345 383 415 406 387 371 421 439 395 410
410 410 483 404 397 392 456 404 393 417 440 388 358 364 370 361 354 383 401 350 413 400 424 495 433 406 420 441 436 406 398 369 341 329 370 385 372 324 327 351 394 423 416 413 401 331 375 362 321 394 396 372 405 368 346 399 435 408 383 404 399 397 363 335
374 431 461 443 399 357 379 437 435 418 376 384 358 367 392 395 390 365 374 401 394 379 468 428 473 388 406 405 415 384 381 328 353 341 379 437 389 369 354 368 401 410 469 437 420 373 343 374 420 412 386 406 381 374 395 380 462 438 439 417 366 388 339 350
369 404 399 449 402 396 398 414 401 376 361 356 436 426 404 388 387 392 392 359 360 439 441 415 401 398 425 408 412 413 426 347 353 347 396 403 414 406 398 380 407 421 445 380 395 350 377 366 374 399 390 369 413 426 432 418 437 407 437 410 367 398 382 375
389 381 389 414 411 445 432 405 397 398 370 397 419 427 444 409 401 454 362 360 359 448 443 432 385 424 384 427 435 441 402 384 340 421 401 415 393 430 452 385 417 414 405 357 357 339 358 396 425 412 371 389 355 418 399 403 388 405 436 407 425 407 439 464
420 403 384 388 410 439 499 420 396 372 345 410 467 439 413 393 431 391 386 370 429 425 365 387 352 417 390 402 424 446 398 381 424 431 430 405 401 427 478 464 415 396 363 394 376 378 363 382 385 410 361 377 375 442 438 401 401 368 400 401 393 439 427 415
400 367 399 424 402 429 420 379 341 358 357 403 438 392 378 371 395 415 429 390 434 440 387 391 341 369 354 407 414 397 393 420 444 431 432 363 380 446 467 445 388 387 377 323 332 381 403 407 408 379 439 398 416 418 378 432 379 394 351 390 372 390 429 409
399 441 471 391 436 398 416 389 382 331 388 410 468 452 393 366 378 395 387 372 381 401 417 382 324 345 404 407 371 361 382 438 402 446 367 439 412 360 385 379 353 367 330 375 359 370 414 422 440 431 375 354 359 354 414 424 426 407 370 357 430 401 395 360
398 392 443 427 427 388 426 388 398 394 375 405 388 349 404 362 404 438 412 397 399 417 450 389 376 364 356 329 395 401 371 369 407 447 446 411 433 411 387 418 418 377 344 373 367 387 418 428 401 394 382 370 341 351 366 375 439 415 391 309 365 436 388 349
414 447 436 373 408 392 427 442 467 445 440 433 433 345 405 336 460 392 377 354 391 440 472 422 393 399 396 330 393 394 361 369 361 404 369 451 364 422 420 411 398 336 347 375 355 398 390 368 386 392 320 358 383 354 370 395 398 356 382 382 393 436 412 366
416 394 409 377 332 395 403 420 433 398 411 382 452 403 399 404 432 420 434 449 372 431 459 430 445 386 395 372 363 431 370 401 366 352 353 393 430 416 376 433 412 347 344 489 432 381 410 438 334 388 344 358 380 408 365 378 366 350 376 388 416 382 413 320
406 391 418 332 345 347 382 464 418 386 412 429 432 468 417 468 450 437 441 380 401 416 409 391 374 403 356 377 406 436 408 426 363 350 327 378 398 367 342 394 341 366 424 460 456 436 386 393 372 386 322 309 357 400 359 317 425 341 375 385 398 350 351 379
407 402 426 374 340 360 403 444 398 407 405 421 421 422 422 462 459 433 401 418 395 408 451 394 362 382 363 412 434 406 417 383 398 389 377 353 403 390 390 372 401 437 420 461 442 408 370 367 399 395 386 359 372 387 341 370 406 346 409 381 410 354 388 381
435 427 433 388 419 374 394 445 423 472 417 434 407 402 359 431 410 425 446 513 557 534 448 407 399 381 350 411 441 387 388 366 429 355 386 388 408 443 432 421 411 431 436 428 415 403 424 390 406 355 406 341 332 387 366 340 360 373 376 358 365 343 390 389
448 455 464 409 435 399 411 441 435 424 395 393 407 379 398 371 406 465 562 887 1247 1147 784 486 402 388 319 381 383 406 355 406 430 430 390 324 393 406 458 456 445 433 397 479 427 419 415 422 396 390 347 309 380 393 374 347 446 419 362 359 365 375 314 351
496 468 437 427 404 419 424 451 461 435 385 426 393 377 404 360 410 483 728 1467 2252 2053 1139 556 422 369 384 393 399 370 418 394 418 430 373 321 360 372 408 389 396 406 431 464 454 405 444 413 382 353 362 334 406 384 402 430 371 370 346 345 343 358 320 330
472 406 370 383 399 382 378 420 407 413 395 389 417 391 402 396 418 439 702 1556 2448 2100 1154 548 425 336 354 366 369 361 410 383 450 378 382 338 379 408 421 414 378 406 451 453 432 459 419 434 461 384 377 345 362 408 385 394 347 392 332 321 341 344 391 359
450 387 362 356 443 369 409 440 438 426 376 341 406 417 431 373 430 436 581 1028 1480 1326 830 504 411 363 343 388 410 341 386 370 389 343 389 376 379 370 384 356 407 374 414 426 417 446 427 411 402 447 430 389 367 388 347 388 383 373 329 403 385 385 382 392
407 425 373 360 427 416 418 412 404 398 393 387 388 369 413 437 444 431 488 549 682 593 467 370 373 384 420 413 457 404 370 399 347 366 402 406 401 421 398 359 368 386 425 385 385 418 383 398 415 438 387 400 355 365 321 363 398 419 366 383 430 453 414 428
426 431 400 442 451 421 415 410 395 384 423 322 300 328 424 465 407 436 450 451 411 424 449 375 369 412 422 419 427 365 377 383 404 397 400 391 407 438 376 388 366 376 428 409 403 418 394 398 362 397 414 381 389 410 370 399 418 431 398 420 416 427 429 419
392 434 408 387 418 480 414 426 405 389 415 372 399 355 408 433 434 412 398 391 381 332 390 375 416 352 400 393 477 420 377 390 378 401 395 442 429 437 431 419 400 343 379 327 358 378 388 396 366 371 422 402 446 413 350 306 365 388 408 412 375 385 384 460
387 413 385 381 382 380 344 392 362 379 389 376 348 381 416 414 387 401 353 394 397 427 404 396 397 372 368 419 445 418 396 418 397 398 383 402 401 439 464 402 374 365 372 376 381 446 411 377 369 385 415 382 439 427 370 329 360 364 384 405 401 353 387 429
356 377 348 392 367 436 383 355 385 350 362 348 389 396 365 366 404 385 385 407 372 346 353 393 354 359 433 420 435 387 464 449 399 393 420 382 426 439 398 386 399 338 366 387 354 422 406 376 370 450 399 405 393 358 396 326 374 365 362 365 446 413 379 434
427 402 389 387 389 432 382 385 325 353 375 387 384 390 374 374 413 423 410 356 379 421 410 426 382 369 408 398 439 445 470 472 436 389 408 393 399 389 409 373 399 372 425 416 407 377 398 389 350 420 427 396 441 418 450 444 418 385 364 391 442 393 387 442
404 436 396 426 423 402 368 378 393 355 376 368 385 407 401 417 417 397 408 399 378 423 443 389 389 385 438 389 418 461 487 437 447 398 419 409 408 362 374 382 410 387 417 445 452 375 332 410 451 482 447 417 456 423 466 419 457 345 383 332 386 388 369 389
394 405 397 434 409 400 362 376 398 400 404 368 390 379 452 450 472 444 405 343 395 428 426 379 390 407 435 410 477 378 410 415 419 437 388 383 419 329 381 357 394 401 399 435 429 451 374 415 404 427 469 456 465 400 413 389 420 341 380 375 386 388 400 409
359 413 432 444 403 448 380 342 358 348 365 379 359 413 393 473 420 423 446 421 413 481 446 386 351 381 433 397 401 416 426 388 415 376 372 367 420 362 385 312 336 371 369 434 430 404 430 464 387 458 420 459 429 413 417 411 419 407 416 358 412 401 448 456
353 424 381 416 451 435 396 333 334 345 349 377 349 385 375 439 389 410 397 390 381 411 401 415 368 356 419 381 383 408 399 382 413 365 381 419 382 336 329 351 319 382 395 405 401 371 398 392 399 423 474 453 404 414 381 376 428 403 450 447 395 413 417 423
326 445 376 444 427 435 422 430 383 355 393 428 394 357 370 384 384 397 436 411 397 455 434 421 358 344 350 348 398 387 419 393 388 358 429 455 422 397 368 344 363 349 375 410 388 331 356 383 384 461 415 409 423 376 368 394 406 400 396 413 421 448 428 441
358 378 363 358 396 413 387 407 348 442 376 427 401 350 373 397 414 414 406 404 385 394 391 437 415 410 391 385 396 409 441 416 440 361 440 438 447 375 375 337 334 389 433 436 446 369 374 390 403 452 410 434 410 412 428 367 397 410 373 354 404 371 367 419
373 390 361 401 332 416 457 402 403 407 442 406 401 338 381 389 411 407 426 428 417 424 381 396 417 382 420 386 424 418 423 443 362 427 384 452 416 397 401 404 364 375 425 462 413 410 430 393 409 456 418 439 381 419 384 410 440 402 390 437 407 427 405 411
374 395 383 359 386 425 354 356 372 415 377 397 403 380 364 375 381 379 410 439 430 414 372 407 395 429 449 470 445 423 417 411 402 449 437 444 399 351 392 371 388 387 432 459 436 441 487 460 425 414 445 439 426 413 432 446 420 397 392 386 424 466 422 354
379 406 387 400 414 427 403 333 368 348 374 383 366 384 324 384 386 395 396 378 385 424 380 351 368 381 385 397 402 367 395 393 379 391 427 465 386 376 392 367 361 357 378 425 388 439 381 409 405 417 415 376 328 393 390 485 415 432 375 389 381 420 446 328
355 392 418 399 458 470 417 373 366 359 373 385 382 374 398 351 385 415 425 407 439 379 363 334 373 367 400 400 352 433 408 408 365 427 411 425 399 397 349 410 363 427 391 409 401 433 452 409 416 427 404 349 348 340 447 465 431 421 386 340 395 450 430 382
351 450 466 483 497 387 411 386 363 367 418 387 432 382 339 396 421 434 412 383 411 342 390 363 395 372 395 407 411 407 435 410 413 402 382 409 374 392 338 398 408 372 373 348 382 409 386 410 412 396 399 322 352 392 441 444 394 370 388 396 405 401 419 377
396 421 424 458 427 402 411 347 357 361 419 373 402 420 441 386 426 434 364 365 390 385 376 370 399 419 459 401 417 405 392 375 361 397 413 430 435 436 397 418 379 406 445 398 445 402 391 376 360 385 404 388 414 431 437 384 398 400 411 429 469 465 449 426
368 377 432 427 390 367 323 337 411 392 390 414 414 433 409 385 397 407 381 393 371 472 372 400 360 417 391 397 366 376 377 373 401 392 428 402 387 407 406 402 352 402 418 378 439 362 422 378 392 395 404 412 436 453 414 402 362 372 437 437 424 433 385 437
387 361 431 438 425 383 373 356 393 368 390 361 382 442 386 374 395 373 387 426 456 435 405 358 348 388 379 396 396 330 381 380 399 411 412 411 385 416 354 397 431 450 426 435 457 429 390 357 401 380 455 380 396 411 411 329 365 385 392 409 445 455 391 396
433 426 425 457 457 427 427 392 397 407 399 375 368 436 416 377 390 432 430 452 438 465 389 398 384 375 418 408 376 397 381 443 451 411 421 403 359 365 396 430 419 411 457 478 558 533 461 351 368 414 423 397 378 343 394 362 422 397 401 398 409 458 431 378
449 449 476 440 413 411 480 454 418 401 432 425 395 404 390 389 410 407 407 394 411 415 423 321 380 349 407 413 420 386 355 417 385 445 373 390 342 393 423 449 393 408 460 688 950 933 662 476 441 414 436 389 377 357 407 405 395 427 357 417 399 382 365 347
439 451 424 365 411 358 397 368 369 396 396 435 377 389 413 378 409 440 378 363 422 385 405 403 395 428 407 386 373 354 349 385 415 357 321 366 370 434 421 395 389 396 542 836 1282 1168 788 549 493 390 361 335 351 379 373 369 419 451 420 355 360 413 420 446
419 450 393 363 371 372 431 408 361 387 419 478 397 429 380 389 393 362 368 341 413 415 421 377 425 438 450 393 379 366 418 423 432 344 313 364 355 420 349 381 406 437 500 755 1118 1133 784 550 419 382 384 358 337 407 418 410 367 346 384 374 373 365 427 422
399 361 399 378 375 365 386 342 352 363 365 352 396 371 345 425 441 384 316 343 394 365 421 428 452 447 436 405 387 355 449 421 416 355 329 414 417 398 398 373 423 468 456 569 739 738 527 444 411 330 340 365 389 394 403 388 399 396 390 392 374 355 361 431
352 338 371 344 393 418 420 385 397 434 445 425 419 431 402 426 397 388 315 341 394 396 406 430 494 434 435 420 423 364 411 456 413 391 350 379 419 439 408 412 400 413 454 456 481 456 405 395 407 365 365 367 368 435 429 432 373 392 383 365 390 357 373 406
400 386 408 369 433 420 450 361 439 434 436 407 425 422 392 394 403 425 423 419 406 402 387 374 441 388 392 430 382 334 371 406 395 397 426 422 425 425 472 404 430 410 435 359 389 381 330 318 406 379 333 341 419 429 400 372 434 394 417 407 338 356 417 364
413 424 457 430 468 450 409 375 455 427 457 391 420 422 432 377 354 371 401 457 426 435 421 380 402 427 366 408 400 394 397 472 447 412 395 410 410 414 371 430 371 347 399 426 382 400 337 348 385 372 376 357 434 412 377 380 364 368 411 405 381 380 379 360
404 438 424 407 415 415 409 366 407 428 445 448 381 407 397 390 349 413 458 456 427 403 415 383 368 353 381 412 433 418 449 410 429 405 433 388 367 347 301 371 417 362 398 439 435 412 421 369 390 374 345 347 458 439 448 382 404 425 427 418 399 380 380 383
380 402 402 474 396 425 367 367 381 342 446 418 433 415 353 352 371 437 478 443 365 415 378 393 399 409 411 454 443 409 406 411 425 390 373 357 357 330 360 370 384 347 378 425 474 403 433 412 463 396 376 393 416 412 424 394 395 444 399 442 406 356 366 383
381 404 418 419 454 453 406 389 347 376 403 380 432 421 375 384 383 431 431 421 374 398 386 377 353 349 377 395 417 415 387 370 374 375 342 331 293 344 341 403 419 441 421 412 377 380 424 381 361 383 357 420 377 380 395 377 424 402 423 404 365 376 373 454
446 410 358 386 411 383 407 379 376 371 359 396 432 444 364 411 394 372 400 451 387 413 397 373 349 330 368 358 381 388 444 413 411 353 384 406 364 394 374 407 399 411 409 396 354 382 358 357 379 370 386 401 388 383 347 324 393 428 420 374 381 381 388 402
404 428 453 438 427 432 409 355 384 398 382 390 412 479 445 436 360 324 420 425 420 382 434 387 372 358 395 367 349 468 471 412 366 357 393 389 385 351 330 362 368 394 398 350 305 404 392 385 373 384 390 370 415 385 401 366 390 384 400 401 325 381 427 409
430 464 444 416 400 379 406 454 459 451 409 394 435 450 474 406 358 400 402 437 427 411 398 384 388 384 399 379 432 461 443 404 351 351 387 400 431 409 388 363 432 399 357 430 430 456 411 420 368 407 410 433 387 410 408 328 389 395 389 388 392 422 395 401
378 397 364 404 432 396 434 357 365 433 477 469 471 462 477 449 468 412 428 446 479 389 389 418 431 455 432 426 491 444 438 427 398 388 404 400 398 383 347 404 417 419 376 391 463 468 434 406 414 465 438 497 385 396 407 412 449 408 387 461 409 424 438 392
329 355 398 381 427 401 398 338 437 449 418 435 449 444 446 388 414 420 431 409 447 418 362 377 422 426 489 473 431 444 429 432 389 433 418 367 414 370 404 456 409 392 455 432 465 487 453 405 381 401 464 449 417 426 461 456 439 403 461 429 412 432 410 403
311 331 322 362 350 403 398 426 396 421 387 426 428 403 378 471 485 426 371 426 413 413 414 418 444 445 456 403 424 408 458 397 413 374 398 432 370 377 384 389 398 455 405 442 392 408 431 415 413 401 421 432 486 459 417 452 453 452 374 408 429 411 422 416
371 354 363 398 381 345 375 435 439 410 379 343 386 386 451 395 392 392 352 379 386 432 388 372 377 396 368 341 413 448 461 391 417 402 400 416 407 378 382 401 367 414 458 442 449 404 388 433 481 408 424 410 418 446 432 383 402 397 421 463 390 436 398 438
427 377 387 350 345 396 382 437 426 385 378 325 373 374 443 392 394 367 372 410 420 454 417 400 420 356 373 359 408 409 432 396 392 427 431 379 369 403 376 377 377 410 440 445 427 414 382 409 405 442 356 409 392 401 413 453 377 372 348 373 413 455 459 436
410 394 443 365 391 371 365 315 338 397 375 415 410 433 443 436 382 384 379 385 384 422 403 400 353 384 360 326 378 434 423 409 425 447 418 391 383 385 437 420 432 396 390 360 430 388 434 407 449 400 453 385 423 375 418 416 425 383 410 410 425 415 457 428
395 391 393 363 346 396 375 356 393 453 410 397 396 418 400 376 390 382 456 453 411 413 429 407 424 342 329 359 396 442 407 376 392 423 396 375 324 351 397 384 399 430 429 379 402 415 402 428 401 378 396 442 360 396 403 436 451 409 380 397 408 461 489 445
375 382 367 398 337 388 369 388 407 414 461 450 374 364 390 341 369 444 456 438 443 483 416 384 405 381 390 385 355 386 453 423 390 404 396 389 308 335 408 368 406 411 432 419 405 406 433 415 407 423 412 377 425 415 466 377 373 401 362 428 422 447 404 440
386 354 366 364 362 386 405 415 455 404 436 439 401 410 401 355 403 431 439 448 427 447 437 413 426 404 395 392 410 395 395 399 376 350 405 344 357 345 410 324 403 407 406 376 390 392 432 360 391 378 373 332 361 381 373 355 365 379 412 429 419 371 440 392
