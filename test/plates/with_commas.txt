# Plate 12, second exposure
340, 290, 311, 309, 323, 285, 305, 301, 297, 303, 311, 317, 308, 334, 318, 272, 354, 327, 322, 343, 344, 343, 328, 350, 319, 377, 328, 350, 356, 362, 355, 371
237, 298, 299, 296, 333, 291, 308, 276, 319, 287, 289, 362, 334, 323, 329, 301, 310, 339, 294, 341, 305, 342, 321, 377, 365, 338, 314, 337, 352, 336, 363, 379
297, 292, 316, 298, 321, 302, 339, 307, 295, 317, 306, 303, 319, 337, 286, 327, 327, 329, 349, 311, 350, 335, 344, 340, 339, 338, 358, 392, 374, 372, 369, 351
309, 337, 279, 319, 324, 313, 324, 337, 354, 340, 349, 327, 338, 328, 332, 320, 343, 360, 332, 342, 351, 341, 361, 350, 325, 330, 365, 365, 376, 362, 363, 331
324, 285, 322, 285, 296, 312, 304, 301, 332, 330, 327, 315, 309, 317, 318, 329, 346, 330, 321, 326, 363, 345, 348, 351, 359, 352, 374, 369, 302, 355, 416, 337
302, 321, 304, 329, 286, 288, 309, 301, 299, 332, 328, 323, 317, 331, 326, 317, 341, 341, 337, 351, 320, 339, 334, 371, 357, 390, 382, 347, 335, 367, 355, 359
282, 312, 307, 313, 313, 294, 273, 315, 332, 362, 384, 337, 354, 329, 340, 339, 347, 311, 356, 340, 322, 353, 350, 370, 362, 357, 321, 386, 384, 373, 369, 385
285, 314, 304, 288, 314, 316, 346, 368, 440, 577, 579, 415, 322, 301, 325, 309, 319, 350, 340, 324, 319, 339, 376, 337, 380, 335, 348, 367, 341, 359, 334, 375
320, 291, 307, 299, 270, 359, 332, 420, 721, 1088, 1042, 519, 357, 321, 324, 343, 319, 310, 315, 346, 358, 357, 374, 336, 367, 363, 349, 340, 373, 345, 354, 343
330, 301, 295, 302, 304, 312, 291, 387, 758, 1185, 991, 586, 355, 288, 322, 310, 348, 330, 335, 311, 343, 306, 348, 372, 325, 366, 378, 350, 377, 360, 351, 324
281, 276, 346, 311, 305, 286, 347, 338, 554, 742, 656, 432, 343, 303, 340, 361, 348, 353, 323, 344, 321, 334, 358, 393, 349, 351, 316, 357, 339, 331, 332, 365
293, 314, 300, 306, 334, 324, 327, 350, 363, 380, 374, 319, 335, 319, 337, 345, 317, 337, 359, 340, 357, 339, 327, 342, 313, 363, 342, 379, 333, 360, 367, 358
307, 289, 285, 281, 298, 296, 316, 308, 308, 312, 292, 318, 332, 302, 323, 342, 319, 338, 328, 384, 367, 368, 338, 365, 348, 357, 341, 357, 341, 364, 394, 336
277, 311, 318, 299, 318, 318, 322, 339, 304, 330, 324, 310, 333, 302, 301, 350, 312, 365, 355, 329, 330, 330, 409, 374, 404, 322, 353, 302, 349, 384, 351, 346
292, 309, 320, 302, 271, 315, 329, 356, 319, 321, 310, 336, 356, 307, 329, 311, 319, 330, 345, 325, 361, 501, 628, 613, 457, 364, 361, 364, 356, 378, 360, 379
300, 315, 292, 296, 287, 332, 321, 318, 327, 303, 322, 313, 290, 321, 312, 356, 318, 322, 354, 342, 361, 578, 806, 841, 503, nan, 302, 341, 392, 355, 341, 368 # a scratch
295, 301, 348, 342, 337, 340, 295, 278, 329, 325, 321, 320, 337, 336, 333, 339, 328, 327, 362, 337, 417, 537, 724, 724, 477, 371, 347, 354, 369, 398, 370, 341
285, 270, 317, 322, 314, 316, 321, 322, 328, 322, 302, 339, 349, 296, 324, 309, 341, 329, 363, 360, 344, 393, 460, 477, 377, 367, 326, 374, 365, 335, 345, 365
305, 251, 308, 333, 300, 286, 334, 318, 319, 329, 297, 310, 303, 305, 322, 310, 362, 343, 351, 307, 338, 348, 366, 372, 340, 334, 370, 397, 396, 352, 345, 366
308, 333, 300, 293, 327, 297, 296, 324, 312, 299, 315, 314, 320, 312, 339, 323, 321, 354, 319, 352, 351, 337, 349, 319, 353, 330, 335, 359, 342, 360, 368, 382
307, 320, 291, 299, 319, 331, 320, 304, 297, 301, 340, 304, 320, 338, 336, 317, 369, 337, 341, 353, 334, 355, 341, 329, 330, 357, 354, 351, 347, 353, 375, 383
295, 306, 271, 286, 295, 294, 324, 277, 325, 330, 360, 313, 332, 353, 345, 313, 325, 313, 337, 351, 365, 352, 361, 366, 333, 363, 370, 351, 338, 361, 363, 375
269, 295, 339, 329, 305, 305, 307, 297, 308, 317, 298, 321, 329, 303, 320, 302, 333, 338, 326, 339, 350, 355, 319, 340, 321, 314, 371, 368, 380, 373, 350, 366
291, 326, 263, 313, 298, 323, 333, 303, 340, 337, 292, 355, 303, 301, 345, 317, 336, 333, 317, 368, 368, 343, 373, 346, 353, 344, 327, 348, 338, 366, 363, 351
