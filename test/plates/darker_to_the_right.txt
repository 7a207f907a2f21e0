657 584 610 604 620 565 590 581 573 579 587 592 577 609 585 520 627 588 579 604 602 598 575 601 558 630 564 589 594 599 587 604 504 586 584 577 624 562 584 536 591 544 545 640 599 581 584 544 553 588 526 583 533 578 547 616 597 559 525 551 567 544 574 590 564 553 582 555 581 552 597 551 531 558 539 530 549 569 498 547 543 542 564 512 558 535 542 533 529 523 544 582 556 550 541 516 540 572 493 540 543 525 535 547 564 542 548 516 526 509 511 492 516 532 493 501 508 492 511 494 460 462 499 495 503 483 480 438 502 449 490 440 449 464 450 442 474 467 459 441 429 434 431 439 454 432 416 418 455 430 429 427 431 420 439 429 352 404 464 376 402 419 395 419 365 362 381 368 358 388 379 372 361 371 361 347 368 362 354 363 326 341 332 363 345 371 358 320 304 330 313 312
574 615 605 610 607 578 545 593 584 586 623 597 636 603 615 611 618 567 624 600 573 612 605 627 613 604 555 635 630 612 604 622 571 609 592 566 599 598 630 611 549 539 584 580 562 549 579 555 565 602 586 562 552 574 619 564 617 556 569 589 553 572 538 585 596 552 570 555 513 628 577 580 569 562 613 513 547 544 548 568 533 518 521 557 567 562 579 529 563 554 533 518 554 517 524 507 568 525 513 518 517 522 480 491 527 538 489 513 496 456 498 479 522 495 498 464 498 450 496 520 461 504 515 477 504 480 465 430 449 438 519 471 460 433 497 433 487 476 453 435 446 417 456 476 457 458 419 438 408 417 439 473 421 418 376 416 391 379 375 405 392 411 390 392 419 403 400 411 384 358 359 341 376 358 373 377 343 359 376 351 364 340 324 334 301 346 320 351 302 323 324 311
609 581 573 565 586 580 606 591 583 581 552 590 609 566 592 615 581 602 587 658 631 626 579 612 591 604 581 598 575 601 636 559 560 604 610 581 604 600 602 622 572 603 591 569 597 552 547 609 555 623 606 567 557 524 575 536 614 534 575 506 563 603 559 549 556 576 587 559 514 570 585 616 563 562 544 574 597 530 554 526 533 544 559 526 538 576 554 557 549 533 547 547 534 557 531 551 528 543 509 510 495 548 530 522 530 495 514 499 466 501 485 536 485 486 521 496 464 498 474 528 463 469 422 467 522 475 454 480 465 469 523 510 499 498 439 415 472 462 452 446 462 457 448 451 434 428 463 426 471 440 425 445 409 413 408 412 424 450 416 381 383 360 410 410 397 395 395 391 392 381 355 390 395 334 359 339 368 350 380 371 338 335 330 349 318 341 304 346 333 300 304 317
607 528 605 638 589 566 630 606 604 615 568 582 570 570 590 572 638 610 618 556 591 593 600 607 575 572 618 650 646 586 573 597 604 635 585 572 616 571 567 601 583 561 580 575 579 566 598 574 567 607 558 598 593 571 582 540 581 549 553 579 554 574 580 594 578 592 548 556 579 591 572 548 534 535 584 532 549 569 563 534 597 552 554 565 537 560 539 520 517 547 539 531 523 527 549 555 522 532 482 497 506 499 535 469 527 529 563 499 519 541 527 482 494 474 500 512 525 506 511 513 469 501 505 478 459 481 479 489 433 462 512 494 461 455 454 437 446 452 426 447 453 417 433 407 439 440 423 433 440 441 397 415 390 378 436 428 436 423 395 407 389 425 348 400 379 401 408 370 406 398 344 407 346 340 382 347 362 354 333 380 375 345 371 338 340 327 306 321 307 328 321 305
632 609 645 590 590 582 606 596 600 642 619 584 609 592 591 593 600 614 622 598 577 597 592 589 566 592 550 625 612 612 570 598 623 586 565 588 535 612 599 555 605 615 602 602 622 590 618 578 565 573 555 589 562 587 585 616 618 562 570 569 557 614 600 564 535 552 567 602 533 597 528 569 532 548 501 570 556 529 502 550 549 515 559 543 518 525 485 558 562 533 507 509 527 512 537 509 548 554 511 505 454 521 527 495 541 498 485 529 519 460 489 475 497 504 488 500 515 486 463 467 506 523 480 490 462 465 497 463 475 472 493 471 462 455 448 479 501 419 473 428 434 438 433 432 425 473 403 417 413 430 397 421 422 457 428 411 412 444 402 388 387 390 412 372 378 387 366 394 372 386 384 400 402 349 338 338 367 365 352 349 375 360 345 349 308 354 367 329 316 343 309 317
615 596 617 553 540 618 613 605 590 600 610 571 605 580 649 607 605 622 620 620 581 600 618 601 598 581 599 628 565 560 564 555 623 637 603 593 623 615 534 587 647 577 569 571 623 574 594 612 586 582 556 550 605 547 603 606 611 570 554 575 603 584 581 566 590 521 538 602 575 579 517 541 550 556 585 543 558 537 547 560 560 572 518 564 555 525 572 526 531 550 569 526 568 542 514 546 530 510 522 552 530 515 537 486 530 544 486 486 490 503 489 503 480 507 511 507 482 511 457 475 486 514 475 495 515 521 513 457 478 481 482 477 462 463 431 473 462 441 489 449 433 457 452 454 436 452 436 456 436 410 404 434 439 388 427 411 416 392 383 391 384 390 397 394 427 369 376 384 392 357 347 377 376 377 376 332 378 353 391 343 308 342 345 344 339 323 300 324 318 310 319 310
552 580 580 594 639 599 613 549 629 587 612 573 598 618 598 604 580 581 604 593 600 581 587 614 629 586 579 597 616 600 619 588 569 547 611 597 575 598 561 613 612 615 576 619 605 622 544 605 613 575 603 583 613 573 579 549 624 556 549 552 574 573 581 606 591 534 570 561 582 566 593 564 605 537 585 578 538 523 538 560 588 516 541 518 563 547 543 558 547 572 531 522 535 532 560 521 517 512 508 480 525 532 523 500 536 530 518 525 507 516 518 477 491 485 507 441 501 493 488 498 456 491 468 469 510 471 499 474 466 462 438 459 467 492 476 475 436 438 459 460 425 466 430 446 429 451 451 452 411 430 470 422 429 420 405 447 441 394 415 439 410 399 414 409 367 372 416 372 379 365 411 349 373 359 358 338 343 352 357 316 349 328 341 331 334 329 338 327 294 279 293 320
560 576 644 591 595 608 615 587 602 550 607 613 557 621 644 537 593 632 614 580 582 588 613 575 560 598 576 635 569 600 587 557 580 543 600 567 560 551 622 600 563 583 601 599 585 534 624 579 615 550 599 611 606 549 571 613 556 591 569 537 594 597 585 575 592 520 565 605 575 588 556 569 532 571 564 547 554 556 557 569 574 499 553 572 518 540 597 526 563 544 504 529 492 524 552 544 535 514 540 552 539 543 529 527 495 548 488 491 493 491 535 499 496 494 499 526 528 484 529 503 494 514 487 489 483 453 449 453 453 457 456 490 464 479 467 439 450 422 415 457 446 446 463 412 435 389 415 443 397 399 417 456 435 413 427 414 401 396 413 400 415 386 411 384 413 406 371 426 386 363 350 373 371 351 342 351 337 343 336 357 299 381 333 337 311 352 327 320 307 331 326 303
639 577 628 603 566 593 612 589 601 596 609 583 643 606 634 592 602 574 598 633 604 579 582 610 591 644 600 595 611 633 556 575 575 544 587 588 610 604 604 602 577 655 622 578 563 596 607 594 600 605 590 557 567 536 599 563 580 625 555 573 552 527 593 567 566 585 561 581 593 547 572 564 584 615 534 592 557 569 561 548 521 549 527 580 555 530 534 566 507 542 540 514 558 523 555 534 514 524 547 502 503 518 531 531 494 487 510 505 515 473 494 479 537 455 478 485 456 483 474 455 477 513 486 510 507 480 469 427 428 474 469 469 445 455 437 475 457 411 439 474 425 421 422 428 440 432 436 419 442 455 406 427 425 420 414 421 405 395 390 417 390 362 386 382 406 406 364 406 386 406 364 384 382 395 340 360 360 351 336 345 348 379 342 357 326 337 329 328 299 321 363 315
569 655 611 608 563 593 594 596 576 615 568 626 598 588 562 606 607 563 637 592 560 625 571 575 562 572 588 568 600 569 590 539 578 589 605 581 592 596 567 600 594 573 556 614 610 588 608 616 578 594 593 590 575 567 594 581 613 585 575 543 568 577 566 552 501 545 568 601 537 574 531 581 553 558 565 540 539 575 520 529 567 564 528 528 547 585 575 533 526 535 496 541 524 555 512 536 514 514 564 503 519 528 560 523 505 519 550 522 523 556 486 528 483 527 510 510 501 499 428 463 533 487 481 494 500 482 498 487 459 473 489 447 465 446 454 425 458 440 473 442 489 468 427 482 440 444 407 429 415 400 402 448 408 416 398 403 398 404 405 418 398 394 378 403 397 380 349 379 339 403 374 394 364 381 393 375 338 326 341 351 324 307 328 333 300 328 340 304 324 316 320 317
573 609 645 605 562 588 640 591 599 564 558 593 603 579 603 585 544 587 608 648 558 601 601 602 595 628 619 575 570 590 554 592 607 575 581 571 590 597 561 607 561 585 590 559 574 555 604 576 543 596 568 621 573 590 548 568 569 593 602 572 566 547 551 563 590 606 558 547 539 580 592 574 595 557 546 559 525 546 537 505 549 560 576 541 569 523 568 523 535 506 574 524 558 529 535 544 500 534 515 500 545 515 547 519 506 500 511 496 529 493 535 495 500 485 548 451 512 517 516 528 520 449 486 460 475 472 498 491 471 452 475 466 454 480 487 439 482 429 440 415 453 480 416 426 415 436 454 400 443 465 417 420 430 376 395 421 408 421 384 398 384 374 407 424 371 393 395 407 365 346 382 355 343 359 361 362 353 315 311 357 370 352 320 354 317 355 334 341 308 331 281 336
569 597 621 622 602 562 632 591 565 636 665 592 627 623 609 614 606 549 579 585 576 598 595 612 649 577 613 638 594 554 592 622 607 557 598 587 578 610 528 624 632 578 563 551 595 571 535 533 595 604 549 615 566 581 553 601 570 573 582 555 605 578 554 540 572 570 561 537 594 565 585 574 555 542 526 577 550 586 587 564 552 574 588 545 562 582 520 557 537 552 560 533 545 572 550 544 533 531 551 521 515 510 513 523 517 512 566 489 515 525 508 508 475 504 517 480 506 514 494 494 456 513 535 511 518 419 460 463 474 458 428 460 428 453 478 496 467 469 412 423 459 456 445 425 428 444 470 429 381 472 438 410 448 432 404 400 427 409 436 396 391 374 391 433 345 395 362 363 418 337 364 326 355 375 362 379 371 345 353 358 339 302 332 343 338 297 313 338 308 337 296 281
568 654 579 582 610 585 548 584 627 567 582 608 609 582 641 589 565 600 601 596 589 646 632 607 590 613 614 600 570 620 606 562 609 616 607 583 584 573 579 617 602 561 598 615 622 597 563 575 566 565 548 581 584 563 623 566 595 623 569 619 583 617 590 546 551 531 552 549 570 512 516 550 543 578 548 537 565 513 559 574 571 530 589 556 556 567 575 518 539 534 537 547 550 530 550 560 535 491 478 514 517 517 520 515 545 513 501 499 523 491 499 500 482 462 468 470 469 481 498 477 456 510 481 434 476 446 466 462 478 430 470 487 432 476 470 463 488 437 440 456 459 445 449 435 446 425 438 417 419 393 409 420 404 418 437 408 395 406 391 478 493 405 462 374 406 389 416 402 401 404 379 384 351 402 364 373 361 341 334 339 341 323 343 348 343 322 329 351 340 315 311 330
548 615 573 585 591 620 558 616 658 647 743 773 641 630 588 600 539 592 645 640 581 607 586 593 575 631 583 632 586 633 587 561 575 596 614 608 564 628 597 595 572 613 584 551 585 594 577 572 589 548 602 565 546 587 614 605 545 554 591 581 584 588 529 606 538 573 544 577 596 578 546 562 560 554 579 536 569 530 571 571 556 578 583 548 553 515 522 569 492 576 557 521 540 516 562 515 561 527 501 546 538 534 546 506 482 512 521 519 491 519 478 509 518 509 513 463 490 488 486 481 492 502 504 480 476 487 442 493 459 489 478 474 495 488 474 438 436 444 446 435 427 472 404 496 438 436 392 435 439 447 384 407 452 420 443 428 440 427 556 691 650 570 424 404 390 355 412 379 384 337 376 377 380 342 389 334 369 366 367 330 356 305 355 340 347 338 299 353 328 341 279 335
589 577 616 610 654 653 596 626 695 883 1055 1003 745 619 615 629 541 562 583 606 603 635 603 577 621 545 587 602 610 585 617 591 565 592 611 601 614 604 614 610 534 574 600 555 592 561 596 552 606 538 556 534 635 583 549 579 578 596 552 565 594 572 610 632 600 588 573 476 560 525 525 526 575 535 587 549 538 564 531 530 540 573 506 570 551 550 513 540 564 543 547 546 535 528 538 555 545 490 498 521 532 494 524 493 552 550 519 539 497 484 500 510 494 504 475 491 514 502 475 495 505 480 489 485 501 487 499 478 487 462 460 440 474 482 483 460 464 460 431 454 452 456 431 493 456 432 457 435 441 417 446 421 418 425 409 437 414 505 727 1067 1166 807 512 397 367 406 408 379 379 350 381 351 374 390 356 353 340 344 337 364 335 357 357 337 334 333 321 359 297 320 341 301
646 585 609 633 634 605 634 598 776 1094 1516 1366 941 684 635 630 631 623 593 644 604 595 564 579 590 596 557 595 580 591 588 591 602 611 568 593 587 646 600 597 587 566 616 550 551 583 554 610 615 575 544 619 619 579 594 571 568 566 528 608 585 579 578 580 578 626 544 547 576 530 583 557 509 548 538 605 536 571 543 558 528 578 565 522 574 555 523 515 539 546 519 532 555 492 567 545 505 534 481 535 567 550 540 505 556 508 501 485 503 478 510 488 486 508 533 497 482 483 505 456 490 456 473 512 479 505 486 450 498 439 447 471 460 486 494 478 456 462 464 464 432 470 435 453 413 440 413 429 372 410 404 447 390 431 386 435 453 499 808 1257 1306 852 549 439 410 348 374 389 380 380 320 371 353 383 386 385 348 367 364 323 321 331 360 360 313 321 321 344 340 332 295 319
566 602 522 575 619 630 600 576 749 1110 1435 1290 896 711 588 605 581 601 596 533 591 565 645 630 627 562 593 585 582 619 580 583 613 573 583 541 589 605 578 582 594 588 595 540 565 602 565 574 570 602 578 617 568 574 610 599 528 580 568 542 571 604 531 577 566 637 630 544 552 573 524 574 557 555 567 615 546 552 516 534 560 542 545 535 526 521 557 543 508 556 555 534 528 567 501 538 551 496 505 533 511 491 505 495 513 497 521 489 503 511 519 478 489 485 524 507 480 492 494 484 518 447 527 514 499 470 439 490 509 485 498 468 487 469 453 432 445 466 466 459 450 460 453 449 430 441 431 414 433 400 418 389 400 441 453 422 408 417 644 950 969 686 491 391 396 381 376 416 407 391 355 387 375 379 385 340 364 360 362 357 342 366 325 379 354 343 307 304 299 325 326 327
603 596 547 586 614 592 628 608 697 865 906 926 786 665 599 605 621 633 631 577 583 575 588 618 608 601 597 648 611 583 606 588 586 581 529 559 587 553 564 549 536 589 580 548 588 627 592 580 547 594 596 539 568 603 575 512 579 578 578 568 592 582 623 572 577 569 542 565 564 515 618 568 580 568 558 570 592 574 543 570 568 534 555 556 540 550 531 522 529 516 604 562 534 502 552 555 493 519 557 536 561 508 511 504 492 489 514 559 507 515 457 512 497 484 461 525 517 484 473 491 466 444 462 517 446 478 472 443 498 520 482 470 489 482 403 473 460 461 469 450 455 426 425 438 431 469 460 431 446 420 395 424 416 430 416 411 415 448 487 569 605 462 370 388 404 359 363 406 369 392 374 372 378 334 374 344 350 331 350 370 373 366 340 333 327 305 379 345 345 320 317 316
604 561 602 609 564 625 586 631 609 637 678 672 643 580 620 583 577 613 558 613 596 601 588 585 608 613 577 597 612 582 610 582 638 596 586 594 559 560 559 609 607 586 534 536 573 628 614 603 543 573 543 575 617 608 541 570 577 546 599 544 572 581 562 518 557 585 540 513 557 556 534 561 570 591 535 546 546 546 571 540 525 590 486 512 554 506 577 533 567 549 508 539 599 524 523 487 553 527 508 527 527 518 556 459 513 518 503 515 535 499 519 537 474 497 512 553 528 461 515 443 492 523 472 490 474 453 476 500 448 486 471 429 460 482 467 510 471 452 434 468 470 464 434 428 430 466 444 427 422 386 420 359 419 430 437 408 400 387 413 425 435 415 404 387 383 395 366 360 390 347 376 359 321 382 331 375 342 351 358 347 327 319 344 333 324 322 327 322 303 325 316 329
597 568 580 618 576 577 576 548 614 604 578 612 616 613 609 620 593 606 585 558 599 611 579 631 624 621 613 588 598 626 602 579 616 601 581 598 593 581 578 572 606 602 568 599 567 564 577 598 544 554 591 565 569 558 572 570 578 550 573 523 603 604 586 564 541 527 600 574 554 588 573 582 574 547 546 563 544 565 537 570 518 543 544 543 471 549 564 516 532 519 553 539 555 523 512 532 557 530 561 543 512 515 520 524 525 530 495 526 560 525 446 544 515 531 513 480 494 476 487 476 516 445 480 498 475 459 458 461 499 457 486 447 429 444 481 429 428 465 450 435 468 465 441 474 470 439 437 432 438 443 444 442 438 396 428 453 430 404 433 398 407 399 424 438 405 426 380 337 371 365 375 367 359 381 367 341 364 363 360 367 346 344 366 334 333 358 340 327 336 327 283 296
589 597 580 545 592 586 571 582 586 583 575 591 598 585 585 544 581 607 597 619 575 576 608 620 598 612 570 623 577 599 609 595 564 571 594 611 585 579 566 569 581 617 605 606 575 596 538 609 597 557 594 544 562 580 571 600 600 595 538 574 623 581 554 544 556 603 581 619 574 588 544 622 562 590 603 581 588 539 568 562 566 567 553 539 564 556 526 541 499 551 514 540 528 497 488 545 529 490 512 518 519 483 496 497 482 504 511 536 552 482 504 501 495 503 524 477 494 463 511 509 493 472 484 470 477 502 496 481 446 467 498 443 464 508 425 441 473 466 437 470 453 440 439 450 439 411 406 428 438 452 395 398 424 440 407 413 413 394 403 387 404 349 409 399 389 372 385 402 367 341 366 362 363 367 345 336 360 360 336 321 350 342 365 319 337 338 333 322 308 327 309 311
562 588 593 606 583 587 618 591 612 625 592 605 582 587 610 592 620 617 596 539 580 545 555 597 571 610 596 588 586 566 594 565 628 598 624 595 612 570 558 613 602 637 638 594 634 596 557 596 569 618 594 577 566 575 579 568 567 589 572 557 605 543 617 611 596 539 563 545 565 583 604 558 568 574 543 533 554 566 551 572 548 569 517 519 527 534 547 549 555 538 522 520 562 552 525 526 499 484 508 542 557 511 535 497 521 494 521 527 509 525 514 501 503 482 438 541 468 476 495 482 482 494 505 456 496 455 499 484 502 427 472 461 485 448 454 450 490 450 414 434 433 458 440 451 438 408 413 401 407 436 408 421 447 397 412 427 420 395 392 408 389 398 392 401 371 367 379 423 425 367 370 404 367 357 331 384 353 351 371 361 375 327 356 335 342 364 291 340 317 307 323 314
654 585 590 592 602 607 591 599 613 573 615 584 570 604 610 600 586 587 624 564 598 627 592 582 593 589 628 595 564 611 625 632 558 618 605 577 598 612 522 576 574 592 602 539 630 561 575 605 582 624 596 563 574 574 608 585 571 597 618 620 587 526 563 579 602 607 550 567 606 537 576 601 564 568 567 590 533 560 553 536 555 511 546 552 539 563 547 542 539 537 541 535 520 559 542 519 535 593 520 513 522 508 487 530 504 557 524 513 472 452 486 478 491 481 475 521 548 527 471 490 497 519 490 463 464 497 504 514 505 480 486 434 478 468 498 458 424 408 482 473 429 470 459 437 436 426 454 435 451 453 410 416 437 432 431 387 424 390 414 388 420 397 420 367 375 376 386 403 399 356 364 356 357 395 369 368 317 342 363 350 331 336 346 316 331 330 323 340 311 323 352 318
576 607 601 609 602 643 631 571 641 562 577 593 630 634 571 619 603 622 622 601 618 614 632 590 590 604 624 615 677 598 589 627 601 629 582 539 594 560 597 566 595 592 604 602 535 599 598 530 585 588 557 571 546 543 571 541 615 583 619 588 564 590 525 606 555 605 577 565 555 562 575 574 602 556 610 557 552 553 535 537 492 511 561 561 507 538 559 584 537 541 558 534 553 557 533 509 521 557 516 496 504 485 546 564 519 487 530 519 486 488 515 540 550 514 500 546 483 486 496 506 508 493 474 481 462 504 488 439 492 477 459 481 492 457 449 445 429 488 433 414 441 442 454 437 442 456 414 411 397 426 436 428 407 449 400 412 406 390 409 391 435 402 420 422 373 375 417 395 406 380 359 394 389 378 358 363 371 356 348 348 355 351 303 316 344 352 338 336 336 344 279 306
596 592 623 593 630 542 557 606 601 591 569 568 602 594 573 593 607 594 585 620 579 592 610 632 616 586 574 582 614 656 547 518 617 578 580 558 597 588 540 583 582 591 561 606 599 580 586 603 592 604 597 558 565 634 563 580 578 561 569 566 534 557 567 591 562 528 570 540 591 552 551 567 558 533 565 500 546 575 543 503 570 538 548 579 563 501 541 565 523 533 562 547 533 562 521 555 537 521 523 528 492 487 555 466 519 525 489 482 532 483 515 525 467 488 528 455 524 478 478 471 482 465 498 471 460 475 444 470 471 494 437 455 435 442 478 472 414 454 442 438 447 456 448 456 428 417 452 414 438 398 441 411 401 453 401 395 417 395 412 428 407 378 421 393 411 371 402 384 396 376 370 361 355 349 423 379 363 376 350 378 349 352 375 297 346 370 372 345 332 328 315 293
559 612 643 590 612 645 640 590 542 539 549 625 606 558 578 604 609 578 610 609 596 589 629 614 586 598 615 611 598 584 594 592 612 586 566 604 574 601 561 594 566 577 600 616 596 587 568 608 634 610 575 553 559 569 628 584 524 572 562 584 536 513 586 595 598 576 545 573 587 548 525 580 572 552 598 607 543 515 609 543 537 540 540 524 529 523 513 547 537 514 537 531 562 549 519 576 494 541 522 558 507 498 523 502 498 515 491 451 517 482 521 505 513 513 537 486 485 491 496 520 494 450 443 454 471 479 470 489 503 443 459 451 470 450 475 443 452 475 466 419 450 441 463 438 471 427 410 431 460 397 386 454 450 416 425 429 408 408 390 394 414 388 455 411 403 363 363 387 364 374 383 365 364 363 376 353 368 387 367 360 362 349 369 359 340 350 334 321 322 317 326 308
612 581 589 562 587 609 567 601 608 603 601 591 604 614 599 594 593 588 609 621 575 577 598 634 518 600 602 621 593 543 576 633 591 608 558 526 594 583 552 607 594 543 596 586 567 583 558 556 578 583 557 599 565 578 564 550 554 553 573 620 564 574 566 613 533 584 572 591 542 580 550 516 554 560 600 524 556 530 600 548 572 538 536 537 550 569 538 552 586 540 554 547 553 546 528 512 521 526 573 486 507 514 495 524 525 516 541 531 523 490 500 512 468 501 494 544 511 488 517 470 468 498 482 486 464 466 462 451 442 471 479 466 434 451 474 479 443 506 428 417 457 408 454 434 459 446 428 448 462 458 438 447 420 417 432 407 404 399 404 444 408 418 372 399 376 379 397 383 411 364 400 393 364 350 351 352 360 353 367 366 324 341 337 318 321 375 345 338 290 324 364 336
595 601 593 627 608 579 590 585 572 604 607 604 611 601 539 629 585 569 568 564 602 593 596 584 601 578 569 562 619 561 621 568 587 570 593 615 593 600 573 581 590 575 617 603 593 580 593 556 558 543 586 584 591 572 565 556 580 584 553 588 595 590 570 566 555 603 588 536 538 571 552 569 543 616 516 521 543 540 534 549 580 554 566 503 553 550 518 539 541 529 538 484 537 512 515 512 533 541 518 540 500 503 486 525 548 514 562 545 487 491 527 530 522 499 487 476 514 505 475 544 482 501 456 507 448 518 451 509 484 469 446 450 470 437 495 466 436 425 500 481 454 460 418 445 417 471 405 454 439 413 481 464 407 398 414 448 399 405 443 387 417 407 375 362 406 375 417 398 374 374 345 388 351 345 396 354 370 338 348 322 384 333 348 327 333 352 321 299 315 321 344 310
622 595 593 580 606 591 602 603 636 553 514 569 619 585 580 588 601 550 570 606 569 584 568 606 577 612 623 646 564 614 582 605 624 576 607 563 592 600 598 577 600 562 573 606 620 540 567 614 563 608 561 626 605 586 550 606 584 581 541 590 598 588 544 598 580 565 590 548 560 546 568 608 554 505 515 534 584 536 533 576 523 544 555 568 557 532 570 517 555 563 507 543 545 526 604 517 574 489 518 540 497 522 554 511 489 474 534 502 494 526 507 539 513 502 529 486 455 456 493 506 471 498 461 503 475 480 465 446 462 497 464 467 470 518 455 466 493 444 452 454 458 475 461 436 452 440 442 425 462 476 415 428 388 373 445 449 413 375 426 406 401 359 394 401 396 374 376 348 376 372 375 384 334 384 362 364 384 354 348 380 323 372 356 313 336 367 325 306 297 346 303 306
595 584 602 573 560 597 566 573 569 571 585 625 621 599 608 595 597 601 596 561 569 596 630 583 572 639 605 569 572 619 571 583 582 601 578 623 599 579 598 580 581 557 574 576 611 614 599 591 597 599 587 593 569 560 565 624 518 560 592 600 570 574 572 571 561 563 578 563 544 553 570 556 551 557 550 577 590 532 563 499 555 524 588 587 586 550 558 542 535 543 518 528 529 585 559 500 515 551 506 476 512 516 523 506 525 542 529 537 470 540 500 515 546 482 484 515 473 512 483 507 459 461 473 484 443 473 497 499 485 463 460 482 452 459 470 441 456 425 469 400 443 466 472 421 424 421 432 433 378 453 430 378 421 355 462 403 426 414 386 407 405 395 402 400 399 340 410 394 407 411 399 357 400 354 357 341 367 363 353 343 334 339 361 326 338 330 334 328 362 311 335 300
665 627 622 613 622 592 653 610 596 633 585 617 608 561 551 574 571 600 556 581 569 592 584 584 611 588 597 633 558 587 608 619 608 584 578 553 571 546 553 595 555 568 599 569 544 579 580 612 594 554 594 553 572 545 603 557 572 591 564 568 606 619 526 552 587 531 542 574 553 574 576 568 578 542 583 564 573 548 520 529 595 560 543 538 521 573 562 517 543 541 504 557 508 559 522 492 559 540 485 550 487 559 498 523 514 525 526 473 493 497 500 471 511 499 469 511 489 500 460 517 449 458 501 467 471 484 489 474 514 454 477 470 471 496 445 458 463 466 421 439 492 485 413 438 441 452 438 432 419 428 380 411 379 370 394 399 417 414 427 380 405 374 367 385 411 401 409 388 353 356 397 368 412 365 356 377 358 360 331 357 331 304 360 322 296 343 323 333 324 334 316 329
