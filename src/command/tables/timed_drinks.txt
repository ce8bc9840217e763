$ bus --slots 12 --order tea@2+1
   0  boiler   BPGN   BPGN 1:0 etmw   BPGN 4:0 etmw   BPGN 3:0 etmw   BPGN 2:0 etmw
   1  pump     BPGN   BPGN 2:0 etmw   BPGN 1:0 etmw   BPGN 4:0 etmw   BPGN 3:0 etmw
   2  grinder  BPGN   BPGN 3:0 etmw   BPGN 2:0 etmw   BPGN 1:0 etmw   BPGN 4:0 etmw
      * panel starts tea
   3  panel    BPGN+t BPGN 4:0 eTmw   BPGN 3:0 eTmw   BPGN 2:0 etmw   BPGN 1:0 eTmw
      * boiler begins tea
      * pump begins tea
   4  boiler   BPGN   BPGN 1:0 eTmw   BPGN 4:0 eTmw   BPGN 3:0 etmw   BPGN 2:0 eTmw
   5  pump     BPGN   BPGN 2:0 eTmw   BPGN 1:0 eTmw   BPGN 4:0 etmw   BPGN 3:0 eTmw
   6  grinder  BPGN   BPGN 3:0 eTmw   BPGN 2:0 eTmw   BPGN 1:0 etmw   BPGN 4:0 eTmw
   7  panel    BPGN   BPGN 4:0 etmw   BPGN 3:0 etmw   BPGN 2:0 etmw   BPGN 1:0 eTmw
      * boiler ends tea
      * pump ends tea
   8  boiler   BPGN   BPGN 1:0 etmw   BPGN 4:0 etmw   BPGN 3:0 etmw   BPGN 2:0 eTmw
   9  pump     BPGN   BPGN 2:0 etmw   BPGN 1:0 etmw   BPGN 4:0 etmw   BPGN 3:0 eTmw
  10  grinder  BPGN   BPGN 3:0 etmw   BPGN 2:0 etmw   BPGN 1:0 etmw   BPGN 4:0 etmw
      * panel serves tea
  11  panel    BPGN   BPGN 4:0 etmw   BPGN 3:0 etmw   BPGN 2:0 etmw   BPGN 1:0 etmw

Timed orders: 1 served, 0 stopped, 0 refused, 0 unfinished

$ bus --slots 16 --miss grinder@4 --order water@0+2 --order milk@3 --order espresso@7+1 --order milk@14+1
   0  boiler   BPGN   BPGN 1:0 etmw   BPGN 4:0 etmw   BPGN 3:0 etmw   BPGN 2:0 etmw
      * panel starts water
   1  pump     BPGN   BPGN 2:0 etmw   BPGN 1:0 etmw   BPGN 4:0 etmw   BPGN 3:0 etmW
   2  grinder  BPGN   BPGN 3:0 etmw   BPGN 2:0 etmw   BPGN 1:0 etmw   BPGN 4:0 etmW
   3  panel    BPGN+w BPGN 4:0 etmw   BPGN 3:0 etmW   BPGN 2:0 etmw   BPGN 1:0 etmW
      * pump begins water
      * panel refuses milk: busy with water
   4  boiler   BPGN   BPGN 1:0 etmw   BPGN 4:0 etmW   -PGN 2:0 ---w   BPGN 2:0 etmW
      * grinder misses the frame
   5  pump     BPGN   BPGN 2:0 etmw   BPGN 1:0 etmW   --GN 2:1 ----   BPGN 3:0 etmW
   6  grinder  --GN   BP-N 2:1 -tmw   BP-N 1:1 -tmW   --GN 1:0 ----   BP-N 3:1 -tmW
   7  panel    BP-N+w BP-N 3:1 -tmw   BP-N 2:1 -tmW   --G- 1:1 ----   BP-N 1:0 -tmW
      * panel refuses espresso: missing grinder
   8  boiler   BP-N   BP-N 1:0 -tmw   BP-N 3:1 -tmW   --G- 1:2 ----   BP-N 2:0 -tmW
   9  pump     BP-N   BP-N 2:0 -tmw   BP-N 1:0 -tmW   --G- 1:3 ----   BP-N 3:0 -tmW
  10  grinder  none   BP-N 2:0 -tmw   BP-N 1:0 -tmW   ---- 1:0 quiet  BP-N 3:0 -tmW
      * grinder goes quiet: 1 agreeing, 3 disagreeing
  11  panel    BP-N   BP-N 3:0 -tmw   BP-N 2:0 -tmw   BP-N 2:0 quiet  BP-N 1:0 -tmW
      * pump ends water
  12  boiler   BP-N   BP-N 1:0 -tmw   BP-N 3:0 -tmw   BP-N 3:0 quiet  BP-N 2:0 -tmW
  13  pump     BP-N   BP-N 2:0 -tmw   BP-N 1:0 -tmw   BP-N 4:0 quiet  BP-N 3:0 -tmW
  14  grinder  BPGN   BPGN 3:0 etmw   BPGN 2:0 etmw   BPGN 1:0 etmw   BPGN 4:0 etmw
      * grinder joins: 4 agreeing, 0 disagreeing
      * panel serves water
      * panel starts milk
  15  panel    BPGN+m BPGN 4:0 etMw   BPGN 3:0 etmw   BPGN 2:0 etmw   BPGN 1:0 etMw
      * boiler begins milk

Timed orders: 1 served, 0 stopped, 1 refused, 1 unfinished

$ bus --slots 14 --reset grinder@7 --order espresso@2+3 --order tea@10+2
   0  boiler   BPGN   BPGN 1:0 etmw   BPGN 4:0 etmw   BPGN 3:0 etmw   BPGN 2:0 etmw
   1  pump     BPGN   BPGN 2:0 etmw   BPGN 1:0 etmw   BPGN 4:0 etmw   BPGN 3:0 etmw
   2  grinder  BPGN   BPGN 3:0 etmw   BPGN 2:0 etmw   BPGN 1:0 etmw   BPGN 4:0 etmw
      * panel starts espresso
   3  panel    BPGN+e BPGN 4:0 Etmw   BPGN 3:0 Etmw   BPGN 2:0 Etmw   BPGN 1:0 Etmw
      * boiler begins espresso
      * pump begins espresso
      * grinder begins espresso
   4  boiler   BPGN   BPGN 1:0 Etmw   BPGN 4:0 Etmw   BPGN 3:0 Etmw   BPGN 2:0 Etmw
   5  pump     BPGN   BPGN 2:0 Etmw   BPGN 1:0 Etmw   BPGN 4:0 Etmw   BPGN 3:0 Etmw
   6  grinder  BPGN   BPGN 3:0 Etmw   BPGN 2:0 Etmw   BPGN 1:0 Etmw   BPGN 4:0 Etmw
   7  panel    BPGN+e BPGN 4:0 Etmw   BPGN 3:0 Etmw   restarting      BPGN 1:0 Etmw
      * grinder is reset
      * grinder stops espresso: it's off the bus
   8  boiler   BPGN   BPGN 1:0 Etmw   BPGN 4:0 Etmw   restarting      BPGN 2:0 Etmw
   9  pump     BPGN   BPGN 2:0 Etmw   BPGN 1:0 Etmw   restarting      BPGN 3:0 Etmw
  10  grinder  none   BP-N 2:0 -tmw   BP-N 1:0 -tmw   ---- 1:0 quiet  BP-N 3:0 -tmw
      * boiler stops espresso: missing grinder
      * pump stops espresso: missing grinder
      * panel stops espresso: missing grinder
      * panel starts tea
  11  panel    BP-N+t BP-N 3:0 -Tmw   BP-N 2:0 -Tmw   BP-N 2:0 quiet  BP-N 1:0 -Tmw
      * boiler begins tea
      * pump begins tea
  12  boiler   BP-N   BP-N 1:0 -Tmw   BP-N 3:0 -Tmw   BP-N 3:0 quiet  BP-N 2:0 -Tmw
  13  pump     BP-N   BP-N 2:0 -Tmw   BP-N 1:0 -Tmw   BP-N 4:0 quiet  BP-N 3:0 -Tmw

Timed orders: 0 served, 1 stopped, 0 refused, 1 unfinished

$ bus --slots 8 --miss pump@2 --order tea@1+2
   0  boiler   BPGN   BPGN 1:0 etmw   BPGN 4:0 etmw   BPGN 3:0 etmw   BPGN 2:0 etmw
   1  pump     BPGN   BPGN 2:0 etmw   BPGN 1:0 etmw   BPGN 4:0 etmw   BPGN 3:0 etmw
      * panel starts tea
   2  grinder  BPGN   BPGN 3:0 etmw   BP-N 1:0 -tmw   BPGN 1:0 etmw   BPGN 4:0 eTmw
      * pump misses the frame
   3  panel    BPGN+t BPGN 4:0 eTmw   BP-- 1:1 ----   BPGN 2:0 etmw   BPGN 1:0 eTmw
      * boiler begins tea
      * pump refuses tea: missing panel
   4  boiler   BPGN   BPGN 1:0 eTmw   -P-- 1:2 ----   BPGN 3:0 etmw   BPGN 2:0 eTmw
   5  pump     none   B-GN 1:0 --m-   ---- 1:0 quiet  B-GN 3:0 --m-   B-GN 2:0 --m-
      * pump goes quiet: 1 agreeing, 2 disagreeing
      * boiler stops tea: missing pump
      * panel stops tea: missing pump
   6  grinder  B-GN   B-GN 2:0 --m-   B-GN 2:0 quiet  B-GN 1:0 --m-   B-GN 3:0 --m-
   7  panel    B-GN   B-GN 3:0 --m-   B-GN 3:0 quiet  B-GN 2:0 --m-   B-GN 1:0 --m-

Timed orders: 0 served, 1 stopped, 0 refused, 0 unfinished

$ bus --slots 10 --reset pump@6 --order water@2+1
   0  boiler   BPGN   BPGN 1:0 etmw   BPGN 4:0 etmw   BPGN 3:0 etmw   BPGN 2:0 etmw
   1  pump     BPGN   BPGN 2:0 etmw   BPGN 1:0 etmw   BPGN 4:0 etmw   BPGN 3:0 etmw
   2  grinder  BPGN   BPGN 3:0 etmw   BPGN 2:0 etmw   BPGN 1:0 etmw   BPGN 4:0 etmw
      * panel starts water
   3  panel    BPGN+w BPGN 4:0 etmw   BPGN 3:0 etmW   BPGN 2:0 etmw   BPGN 1:0 etmW
      * pump begins water
   4  boiler   BPGN   BPGN 1:0 etmw   BPGN 4:0 etmW   BPGN 3:0 etmw   BPGN 2:0 etmW
   5  pump     BPGN   BPGN 2:0 etmw   BPGN 1:0 etmW   BPGN 4:0 etmw   BPGN 3:0 etmW
   6  grinder  BPGN   BPGN 3:0 etmw   restarting      BPGN 1:0 etmw   BPGN 4:0 etmW
      * pump is reset
      * pump stops water: it's off the bus
   7  panel    BPGN   BPGN 4:0 etmw   restarting      BPGN 2:0 etmw   BPGN 1:0 etmW
   8  boiler   BPGN   BPGN 1:0 etmw   restarting      BPGN 3:0 etmw   BPGN 2:0 etmW
   9  pump     none   B-GN 1:0 --m-   ---- 1:0 quiet  B-GN 3:0 --m-   B-GN 2:0 --m-
      * panel stops water: missing pump

Timed orders: 0 served, 1 stopped, 0 refused, 0 unfinished

$ bus --slots 9 --miss panel@5 --order milk@0+4 --order milk@7+1
   0  boiler   BPGN   BPGN 1:0 etmw   BPGN 4:0 etmw   BPGN 3:0 etmw   BPGN 2:0 etmw
      * panel starts milk
   1  pump     BPGN   BPGN 2:0 etmw   BPGN 1:0 etmw   BPGN 4:0 etmw   BPGN 3:0 etMw
   2  grinder  BPGN   BPGN 3:0 etmw   BPGN 2:0 etmw   BPGN 1:0 etmw   BPGN 4:0 etMw
   3  panel    BPGN+m BPGN 4:0 etMw   BPGN 3:0 etmw   BPGN 2:0 etmw   BPGN 1:0 etMw
      * boiler begins milk
   4  boiler   BPGN   BPGN 1:0 etMw   BPGN 4:0 etmw   BPGN 3:0 etmw   BPGN 2:0 etMw
   5  pump     BPGN   BPGN 2:0 etMw   BPGN 1:0 etmw   BPGN 4:0 etmw   B-GN 2:0 --M-
      * panel misses the frame
   6  grinder  BPGN   BPGN 3:0 etMw   BPGN 2:0 etmw   BPGN 1:0 etmw   B--N 2:1 --M-
   7  panel    B--N+m BPG- 3:1 ----   BPG- 2:1 ----   BPG- 1:1 ----   B--N 1:0 --M-
      * boiler stops milk: missing panel
      * panel refuses milk: busy with milk
   8  boiler   BPG-   BPG- 1:0 ----   BPG- 3:1 ----   BPG- 2:1 ----   ---N 1:1 ----
      * panel stops milk: missing boiler

Timed orders: 0 served, 1 stopped, 1 refused, 0 unfinished

$ bus --slots 5 --miss panel@1 --order milk@2+1
   0  boiler   BPGN   BPGN 1:0 etmw   BPGN 4:0 etmw   BPGN 3:0 etmw   BPGN 2:0 etmw
   1  pump     BPGN   BPGN 2:0 etmw   BPGN 1:0 etmw   BPGN 4:0 etmw   B-GN 2:0 --m-
      * panel misses the frame
   2  grinder  BPGN   BPGN 3:0 etmw   BPGN 2:0 etmw   BPGN 1:0 etmw   B--N 2:1 --m-
      * panel starts milk
   3  panel    B--N+m BPG- 3:1 ----   BPG- 2:1 ----   BPG- 1:1 ----   B--N 1:0 --M-
      * boiler refuses milk: missing panel
   4  boiler   BPG-   BPG- 1:0 ----   BPG- 3:1 ----   BPG- 2:1 ----   ---N 1:1 ----
      * panel stops milk: missing boiler

Timed orders: 0 served, 1 stopped, 0 refused, 0 unfinished

$ bus --slots 12 --reset panel@5 --order tea@2+3 --order milk@6+1 --order milk@11
   0  boiler   BPGN   BPGN 1:0 etmw   BPGN 4:0 etmw   BPGN 3:0 etmw   BPGN 2:0 etmw
   1  pump     BPGN   BPGN 2:0 etmw   BPGN 1:0 etmw   BPGN 4:0 etmw   BPGN 3:0 etmw
   2  grinder  BPGN   BPGN 3:0 etmw   BPGN 2:0 etmw   BPGN 1:0 etmw   BPGN 4:0 etmw
      * panel starts tea
   3  panel    BPGN+t BPGN 4:0 eTmw   BPGN 3:0 eTmw   BPGN 2:0 etmw   BPGN 1:0 eTmw
      * boiler begins tea
      * pump begins tea
   4  boiler   BPGN   BPGN 1:0 eTmw   BPGN 4:0 eTmw   BPGN 3:0 etmw   BPGN 2:0 eTmw
   5  pump     BPGN   BPGN 2:0 eTmw   BPGN 1:0 eTmw   BPGN 4:0 etmw   restarting
      * panel is reset
      * panel stops tea: it's off the bus
   6  grinder  BPGN   BPGN 3:0 eTmw   BPGN 2:0 eTmw   BPGN 1:0 etmw   restarting
      * panel refuses milk: it's off the bus
   7  panel    none   BPG- 3:0 ----   BPG- 2:0 ----   BPG- 1:0 ----   ---- 1:0 quiet
      * boiler stops tea: missing panel
      * pump stops tea: missing panel
   8  boiler   BPG-   BPG- 1:0 ----   BPG- 3:0 ----   BPG- 2:0 ----   BPG- 2:0 quiet
   9  pump     BPG-   BPG- 2:0 ----   BPG- 1:0 ----   BPG- 3:0 ----   BPG- 3:0 quiet
  10  grinder  BPG-   BPG- 3:0 ----   BPG- 2:0 ----   BPG- 1:0 ----   BPG- 4:0 quiet
  11  panel    BPGN   BPGN 4:0 etmw   BPGN 3:0 etmw   BPGN 2:0 etmw   BPGN 1:0 etmw
      * panel joins: 4 agreeing, 0 disagreeing
      * panel starts milk

Timed orders: 0 served, 1 stopped, 1 refused, 0 unfinished
