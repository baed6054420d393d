# Made-up alleles.
             250          260
               |            |
          [---- exon 6 ----][-- exon 7
ref   245 ACGTGGTGAC CCCTT--GGC 262
weak  245 .......... ..T..--... 262
null  245 ......-... .....--... 261
long  245 .......... .....AG... 264

          ------] exon 7
ref   263 TGGCTCC 269
weak  263 ....... 269
null  262 ..NN... 268
long  265 .....G. 271
