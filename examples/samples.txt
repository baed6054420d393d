position  251  257  259.1  266
donor1    T/-  Y    -      C
donor2    T    ?    -      ?
donor3    T    T    A      N
