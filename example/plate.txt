# Five made-up stars on a sloping sky. Two are blended, and one is at the edge.
 101  114   94  115  103  105  129  112  112  121  127  116  124  109  117  118  109  109  109  126  128  128  134  119  135  140  148  130  137  119  139  120  131  163  124  162  158
  98  107  109  116  105  102  104  101  113  106  128   97  107  110   99  145   98  123  122  148  108  145  126  134  129  146  127  141  147  167  117  166  161  145  156  148  176
 104  101  103  104  106  100  133   92   76  114  115  123  118  120  127  135  121  123  151  137  121  160  144  130  124  143  131  130  128  139  160  143  132  160  154  165  171
 101  103  106   96  116  125  114  111  112  108  109  115  112  118  106  129  128  115  104  131  146  126  131  132  149  131  154  140  156  147  145  131  143  149  162  159  148
 108  116  105  104  106  120  119  105  120  113  111  134  131  115  126  132  121  128  139  112  138  145  148  137  169  150  158  153  149  138  142  161  141  160  161  153  188
 106  129   87   86  121  119  111  117  103  123  119  124  134  125  130  120  124  132  129  148  125  163  153  247  277  290  195  161  158  141  137  127  168  146  149  157  184
  88  110  105  116   93  109  127  151  198  209  211  160  117  110  136  131  128  145  121  141  137  150  232  422  600  516  328  177  172  165  150  163  143  170  147  152  164
 116  118  119  109  103  121  130  177  390  566  484  298  144  120  133  112  131  117  143  127  141  139  264  585  842  653  398  236  203  222  162  158  170  173  174  146  138
 112   95  110   99  125  126  146  274  664 1057  958  488  210  131  151  134  148  149  125  117  154  150  240  456  667  542  344  278  346  289  249  178  137  148  159  168  162
 123  111  101  106  123  112  152  303  718 1170 1000  509  202  130  113  125  121  118  138  143  135  163  192  281  331  286  270  348  504  475  322  185  169  147  131  156  182
  92  122  106  110  117  121  121  211  442  687  579  360  198  162  116  134  112  140  143  125  121  145  158  157  180  149  193  312  447  459  263  155  167  152  165  172  172
 126  127   96  115  139  114  134  145  200  295  269  179  152  117  124  144  135  124  143  143  156  154  141  142  149  151  188  243  303  279  208  182  156  164  141  158  183
 101   98  113  134  134  116  116  124  124  145  140  119  125  129  123  122  147  160  136  135  148  141  136  163  136  141  147  156  178  189  188  170  161  146  162  152  165
 123  117  114  109  119  122  112  118  136  109  124  117  149  139  140  140  140  142  121  145  150  127  156  156  130  145  149  149  163  143  156  163  170  163  161  174  141
 124  112  103  114  100   99  119  116  134  118  114  120  152  134  128  125  125  138  146  156  158  149  139  138  122  139  158  150  161  141  170  164  163  169  136  159  156
 134  115  113  129  109  138  116  125  117  138  105  140  127  142  130  144  142  148  146  151  157  142  134  134  159  148  167  156  144  170  185  159  151  154  177  160  164
 123  118  120  115  115  125  127  133  122  133  137  138  162  195  189  166  135  146  142  141  136  154  180  156  153  159  148  158  150  151  164  165  163  155  171  155  180
 113  119  129  128  109  122  130  115  102  130  133  155  205  287  301  245  170  152  139  159  145  157  124  155  152  149  172  163  157  154  186  173  174  158  190  185  174
 117  102  128  110  133  121  120  133  132  119  135  168  245  353  393  263  171  149  145  144  128  154  149  147  156  179  141  138  170  152  180  152  161  190  218  236  226
 118  116  120  138  133  127  132  139  144  131  136  161  268  339  374  230  184  131  133  140  147  153  156  156  150  189  163  168  186  175  171  170  198  194  289  394  314
 112  134  118  126  134  114  132  123  120  130  135  140  166  233  243  196  155  134  137  135  153  163  164  154  151  160  161  168  181  155  192  141  156  223  403  577  553
 113  135  120  127  116  154  130  125  159  137  141  138  137  139  157  173  153  145  161  138  168  152  144  164  163  154  163  174  181  154  132  195  177  236  416  546  509
 108  121  111  143  125  142  147  119  131  144  138  137  151  154  138  144  154  150  151  137  173  151  158  156  159  161  150  167  179  171  176  175  176  231  271  360  339
 126  113  114  145  118  131  138  135  115  115  137  130  138  144  146  130  127  160  142  137  128  161  140  144  167  164  169  147  128  154  164  161  184  185  185  225  209
 119  138  108  140  142  108  131  133  123  131  129  141  135  118  159  157  138  160  176  133  149  149  164  155  142  177  159  174  195  158  164  182  171  181  178  219  190
 129  128  132  111  128  141  120  136  136  132  170  150  147  135  147  144  148  153  183  170  176  174  194  151  145  165  167  166  159  177  193  174  170  190  172  173  184
