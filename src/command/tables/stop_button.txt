$ bus --slots 23 --order tea@2+5 --order milk@13+1 --stop 8
   0  boiler   BPGN   BPGN 1:0 etmw   BPGN 4:0 etmw   BPGN 3:0 etmw   BPGN 2:0 etmw
   1  pump     BPGN   BPGN 2:0 etmw   BPGN 1:0 etmw   BPGN 4:0 etmw   BPGN 3:0 etmw
   2  grinder  BPGN   BPGN 3:0 etmw   BPGN 2:0 etmw   BPGN 1:0 etmw   BPGN 4:0 etmw
      * panel starts tea
   3  panel    BPGN+t BPGN 4:0 eTmw   BPGN 3:0 eTmw   BPGN 2:0 etmw   BPGN 1:0 eTmw
      * boiler begins tea
      * pump begins tea
   4  boiler   BPGN   BPGN 1:0 eTmw   BPGN 4:0 eTmw   BPGN 3:0 etmw   BPGN 2:0 eTmw
   5  pump     BPGN   BPGN 2:0 eTmw   BPGN 1:0 eTmw   BPGN 4:0 etmw   BPGN 3:0 eTmw
   6  grinder  BPGN   BPGN 3:0 eTmw   BPGN 2:0 eTmw   BPGN 1:0 etmw   BPGN 4:0 eTmw
   7  panel    BPGN+t BPGN 4:0 eTmw   BPGN 3:0 eTmw   BPGN 2:0 etmw   BPGN 1:0 eTmw
   8  boiler   BPGN   BPGN 1:0 eTmw   BPGN 4:0 eTmw   BPGN 3:0 etmw   BPGN 2:0 etmw
      * panel stops tea: stop button
   9  pump     BPGN   BPGN 2:0 eTmw   BPGN 1:0 eTmw   BPGN 4:0 etmw   BPGN 3:0 etmw
  10  grinder  BPGN   BPGN 3:0 eTmw   BPGN 2:0 eTmw   BPGN 1:0 etmw   BPGN 4:0 etmw
  11  panel    BPGN   BPGN 4:0 etmw   BPGN 3:0 etmw   BPGN 2:0 etmw   BPGN 1:0 etmw
      * boiler ends tea
      * pump ends tea
  12  boiler   BPGN   BPGN 1:0 etmw   BPGN 4:0 etmw   BPGN 3:0 etmw   BPGN 2:0 etmw
  13  pump     BPGN   BPGN 2:0 etmw   BPGN 1:0 etmw   BPGN 4:0 etmw   BPGN 3:0 etmw
      * panel starts milk
  14  grinder  BPGN   BPGN 3:0 etmw   BPGN 2:0 etmw   BPGN 1:0 etmw   BPGN 4:0 etMw
  15  panel    BPGN+m BPGN 4:0 etMw   BPGN 3:0 etmw   BPGN 2:0 etmw   BPGN 1:0 etMw
      * boiler begins milk
  16  boiler   BPGN   BPGN 1:0 etMw   BPGN 4:0 etmw   BPGN 3:0 etmw   BPGN 2:0 etMw
  17  pump     BPGN   BPGN 2:0 etMw   BPGN 1:0 etmw   BPGN 4:0 etmw   BPGN 3:0 etMw
  18  grinder  BPGN   BPGN 3:0 etMw   BPGN 2:0 etmw   BPGN 1:0 etmw   BPGN 4:0 etMw
  19  panel    BPGN   BPGN 4:0 etmw   BPGN 3:0 etmw   BPGN 2:0 etmw   BPGN 1:0 etMw
      * boiler ends milk
  20  boiler   BPGN   BPGN 1:0 etmw   BPGN 4:0 etmw   BPGN 3:0 etmw   BPGN 2:0 etMw
  21  pump     BPGN   BPGN 2:0 etmw   BPGN 1:0 etmw   BPGN 4:0 etmw   BPGN 3:0 etMw
  22  grinder  BPGN   BPGN 3:0 etmw   BPGN 2:0 etmw   BPGN 1:0 etmw   BPGN 4:0 etmw
      * panel serves milk

Timed orders: 1 served, 1 stopped, 0 refused, 0 unfinished

$ bus --slots 12 --order espresso@2+3 --stop 7 --stop 7
   0  boiler   BPGN   BPGN 1:0 etmw   BPGN 4:0 etmw   BPGN 3:0 etmw   BPGN 2:0 etmw
   1  pump     BPGN   BPGN 2:0 etmw   BPGN 1:0 etmw   BPGN 4:0 etmw   BPGN 3:0 etmw
   2  grinder  BPGN   BPGN 3:0 etmw   BPGN 2:0 etmw   BPGN 1:0 etmw   BPGN 4:0 etmw
      * panel starts espresso
   3  panel    BPGN+e BPGN 4:0 Etmw   BPGN 3:0 Etmw   BPGN 2:0 Etmw   BPGN 1:0 Etmw
      * boiler begins espresso
      * pump begins espresso
      * grinder begins espresso
   4  boiler   BPGN   BPGN 1:0 Etmw   BPGN 4:0 Etmw   BPGN 3:0 Etmw   BPGN 2:0 Etmw
   5  pump     BPGN   BPGN 2:0 Etmw   BPGN 1:0 Etmw   BPGN 4:0 Etmw   BPGN 3:0 Etmw
   6  grinder  BPGN   BPGN 3:0 Etmw   BPGN 2:0 Etmw   BPGN 1:0 Etmw   BPGN 4:0 Etmw
   7  panel    BPGN   BPGN 4:0 etmw   BPGN 3:0 etmw   BPGN 2:0 etmw   BPGN 1:0 etmw
      * boiler ends espresso
      * pump ends espresso
      * grinder ends espresso
      * panel stops espresso: stop button
   8  boiler   BPGN   BPGN 1:0 etmw   BPGN 4:0 etmw   BPGN 3:0 etmw   BPGN 2:0 etmw
   9  pump     BPGN   BPGN 2:0 etmw   BPGN 1:0 etmw   BPGN 4:0 etmw   BPGN 3:0 etmw
  10  grinder  BPGN   BPGN 3:0 etmw   BPGN 2:0 etmw   BPGN 1:0 etmw   BPGN 4:0 etmw
  11  panel    BPGN   BPGN 4:0 etmw   BPGN 3:0 etmw   BPGN 2:0 etmw   BPGN 1:0 etmw

Timed orders: 0 served, 1 stopped, 0 refused, 0 unfinished

$ bus --slots 9 --order water@4+2 --stop 6
   0  boiler   BPGN   BPGN 1:0 etmw   BPGN 4:0 etmw   BPGN 3:0 etmw   BPGN 2:0 etmw
   1  pump     BPGN   BPGN 2:0 etmw   BPGN 1:0 etmw   BPGN 4:0 etmw   BPGN 3:0 etmw
   2  grinder  BPGN   BPGN 3:0 etmw   BPGN 2:0 etmw   BPGN 1:0 etmw   BPGN 4:0 etmw
   3  panel    BPGN   BPGN 4:0 etmw   BPGN 3:0 etmw   BPGN 2:0 etmw   BPGN 1:0 etmw
   4  boiler   BPGN   BPGN 1:0 etmw   BPGN 4:0 etmw   BPGN 3:0 etmw   BPGN 2:0 etmw
      * panel starts water
   5  pump     BPGN   BPGN 2:0 etmw   BPGN 1:0 etmw   BPGN 4:0 etmw   BPGN 3:0 etmW
   6  grinder  BPGN   BPGN 3:0 etmw   BPGN 2:0 etmw   BPGN 1:0 etmw   BPGN 4:0 etmw
      * panel stops water: stop button
   7  panel    BPGN   BPGN 4:0 etmw   BPGN 3:0 etmw   BPGN 2:0 etmw   BPGN 1:0 etmw
   8  boiler   BPGN   BPGN 1:0 etmw   BPGN 4:0 etmw   BPGN 3:0 etmw   BPGN 2:0 etmw

Timed orders: 0 served, 1 stopped, 0 refused, 0 unfinished

$ bus --slots 12 --order milk@2+1 --stop 10
   0  boiler   BPGN   BPGN 1:0 etmw   BPGN 4:0 etmw   BPGN 3:0 etmw   BPGN 2:0 etmw
   1  pump     BPGN   BPGN 2:0 etmw   BPGN 1:0 etmw   BPGN 4:0 etmw   BPGN 3:0 etmw
   2  grinder  BPGN   BPGN 3:0 etmw   BPGN 2:0 etmw   BPGN 1:0 etmw   BPGN 4:0 etmw
      * panel starts milk
   3  panel    BPGN+m BPGN 4:0 etMw   BPGN 3:0 etmw   BPGN 2:0 etmw   BPGN 1:0 etMw
      * boiler begins milk
   4  boiler   BPGN   BPGN 1:0 etMw   BPGN 4:0 etmw   BPGN 3:0 etmw   BPGN 2:0 etMw
   5  pump     BPGN   BPGN 2:0 etMw   BPGN 1:0 etmw   BPGN 4:0 etmw   BPGN 3:0 etMw
   6  grinder  BPGN   BPGN 3:0 etMw   BPGN 2:0 etmw   BPGN 1:0 etmw   BPGN 4:0 etMw
   7  panel    BPGN   BPGN 4:0 etmw   BPGN 3:0 etmw   BPGN 2:0 etmw   BPGN 1:0 etMw
      * boiler ends milk
   8  boiler   BPGN   BPGN 1:0 etmw   BPGN 4:0 etmw   BPGN 3:0 etmw   BPGN 2:0 etMw
   9  pump     BPGN   BPGN 2:0 etmw   BPGN 1:0 etmw   BPGN 4:0 etmw   BPGN 3:0 etMw
  10  grinder  BPGN   BPGN 3:0 etmw   BPGN 2:0 etmw   BPGN 1:0 etmw   BPGN 4:0 etmw
      * panel stops milk: stop button
  11  panel    BPGN   BPGN 4:0 etmw   BPGN 3:0 etmw   BPGN 2:0 etmw   BPGN 1:0 etmw

Timed orders: 0 served, 1 stopped, 0 refused, 0 unfinished

$ bus --slots 9 --reset pump@4 --order tea@2+3 --stop 5
   0  boiler   BPGN   BPGN 1:0 etmw   BPGN 4:0 etmw   BPGN 3:0 etmw   BPGN 2:0 etmw
   1  pump     BPGN   BPGN 2:0 etmw   BPGN 1:0 etmw   BPGN 4:0 etmw   BPGN 3:0 etmw
   2  grinder  BPGN   BPGN 3:0 etmw   BPGN 2:0 etmw   BPGN 1:0 etmw   BPGN 4:0 etmw
      * panel starts tea
   3  panel    BPGN+t BPGN 4:0 eTmw   BPGN 3:0 eTmw   BPGN 2:0 etmw   BPGN 1:0 eTmw
      * boiler begins tea
      * pump begins tea
   4  boiler   BPGN   BPGN 1:0 eTmw   restarting      BPGN 3:0 etmw   BPGN 2:0 eTmw
      * pump is reset
      * pump stops tea: it's off the bus
   5  pump     none   B-GN 1:0 --m-   ---- 1:0 quiet  B-GN 3:0 --m-   B-GN 2:0 --m-
      * boiler stops tea: missing pump
      * panel stops tea: missing pump
   6  grinder  B-GN   B-GN 2:0 --m-   B-GN 2:0 quiet  B-GN 1:0 --m-   B-GN 3:0 --m-
   7  panel    B-GN   B-GN 3:0 --m-   B-GN 3:0 quiet  B-GN 2:0 --m-   B-GN 1:0 --m-
   8  boiler   B-GN   B-GN 1:0 --m-   B-GN 4:0 quiet  B-GN 3:0 --m-   B-GN 2:0 --m-

Timed orders: 0 served, 1 stopped, 0 refused, 0 unfinished

$ bus --slots 12 --miss boiler@7 --order tea@2+3 --stop 4
   0  boiler   BPGN   BPGN 1:0 etmw   BPGN 4:0 etmw   BPGN 3:0 etmw   BPGN 2:0 etmw
   1  pump     BPGN   BPGN 2:0 etmw   BPGN 1:0 etmw   BPGN 4:0 etmw   BPGN 3:0 etmw
   2  grinder  BPGN   BPGN 3:0 etmw   BPGN 2:0 etmw   BPGN 1:0 etmw   BPGN 4:0 etmw
      * panel starts tea
   3  panel    BPGN+t BPGN 4:0 eTmw   BPGN 3:0 eTmw   BPGN 2:0 etmw   BPGN 1:0 eTmw
      * boiler begins tea
      * pump begins tea
   4  boiler   BPGN   BPGN 1:0 eTmw   BPGN 4:0 eTmw   BPGN 3:0 etmw   BPGN 2:0 etmw
      * panel stops tea: stop button
   5  pump     BPGN   BPGN 2:0 eTmw   BPGN 1:0 eTmw   BPGN 4:0 etmw   BPGN 3:0 etmw
   6  grinder  BPGN   BPGN 3:0 eTmw   BPGN 2:0 eTmw   BPGN 1:0 etmw   BPGN 4:0 etmw
   7  panel    BPGN   BPG- 3:0 ----   BPGN 3:0 etmw   BPGN 2:0 etmw   BPGN 1:0 etmw
      * boiler misses the frame
      * boiler stops tea: missing panel
      * pump ends tea
   8  boiler   BPG-   BPG- 1:0 ----   -PGN 3:1 ---w   -PGN 2:1 ---w   -PGN 1:1 ---w
   9  pump     -PGN   B-G- 1:1 ----   -PGN 1:0 ---w   -PGN 3:1 ---w   -PGN 2:1 ---w
  10  grinder  -PGN   B--- 1:2 ----   -PGN 2:0 ---w   -PGN 1:0 ---w   -PGN 3:1 ---w
  11  panel    -PGN   B--- 1:3 ----   -PGN 3:0 ---w   -PGN 2:0 ---w   -PGN 1:0 ---w

Timed orders: 0 served, 1 stopped, 0 refused, 0 unfinished

$ bus --slots 12 --order water@2+1 --stop 0 --stop 2 --stop 11
   0  boiler   BPGN   BPGN 1:0 etmw   BPGN 4:0 etmw   BPGN 3:0 etmw   BPGN 2:0 etmw
   1  pump     BPGN   BPGN 2:0 etmw   BPGN 1:0 etmw   BPGN 4:0 etmw   BPGN 3:0 etmw
   2  grinder  BPGN   BPGN 3:0 etmw   BPGN 2:0 etmw   BPGN 1:0 etmw   BPGN 4:0 etmw
      * panel starts water
   3  panel    BPGN+w BPGN 4:0 etmw   BPGN 3:0 etmW   BPGN 2:0 etmw   BPGN 1:0 etmW
      * pump begins water
   4  boiler   BPGN   BPGN 1:0 etmw   BPGN 4:0 etmW   BPGN 3:0 etmw   BPGN 2:0 etmW
   5  pump     BPGN   BPGN 2:0 etmw   BPGN 1:0 etmW   BPGN 4:0 etmw   BPGN 3:0 etmW
   6  grinder  BPGN   BPGN 3:0 etmw   BPGN 2:0 etmW   BPGN 1:0 etmw   BPGN 4:0 etmW
   7  panel    BPGN   BPGN 4:0 etmw   BPGN 3:0 etmw   BPGN 2:0 etmw   BPGN 1:0 etmW
      * pump ends water
   8  boiler   BPGN   BPGN 1:0 etmw   BPGN 4:0 etmw   BPGN 3:0 etmw   BPGN 2:0 etmW
   9  pump     BPGN   BPGN 2:0 etmw   BPGN 1:0 etmw   BPGN 4:0 etmw   BPGN 3:0 etmW
  10  grinder  BPGN   BPGN 3:0 etmw   BPGN 2:0 etmw   BPGN 1:0 etmw   BPGN 4:0 etmw
      * panel serves water
  11  panel    BPGN   BPGN 4:0 etmw   BPGN 3:0 etmw   BPGN 2:0 etmw   BPGN 1:0 etmw

Timed orders: 1 served, 0 stopped, 0 refused, 0 unfinished
