$ bus --slots 12 --order tea@2+5 --order milk@8 --order water@10 --order milk@11 --stop 8
   0  boiler   BPGN   BPGN 1:0 etmw   BPGN 4:0 etmw   BPGN 3:0 etmw   BPGN 2:0 etmw
   1  pump     BPGN   BPGN 2:0 etmw   BPGN 1:0 etmw   BPGN 4:0 etmw   BPGN 3:0 etmw
   2  grinder  BPGN   BPGN 3:0 etmw   BPGN 2:0 etmw   BPGN 1:0 etmw   BPGN 4:0 etmw
      * panel starts tea
   3  panel    BPGN+t BPGN 4:0 eTmw   BPGN 3:0 eTmw   BPGN 2:0 etmw   BPGN 1:0 eTmw
      * boiler begins tea
      * pump begins tea
   4  boiler   BPGN   BPGN 1:0 eTmw   BPGN 4:0 eTmw   BPGN 3:0 etmw   BPGN 2:0 eTmw
   5  pump     BPGN   BPGN 2:0 eTmw   BPGN 1:0 eTmw   BPGN 4:0 etmw   BPGN 3:0 eTmw
   6  grinder  BPGN   BPGN 3:0 eTmw   BPGN 2:0 eTmw   BPGN 1:0 etmw   BPGN 4:0 eTmw
   7  panel    BPGN+t BPGN 4:0 eTmw   BPGN 3:0 eTmw   BPGN 2:0 etmw   BPGN 1:0 eTmw
   8  boiler   BPGN   BPGN 1:0 eTmw   BPGN 4:0 eTmw   BPGN 3:0 etmw   BPGN 2:0 etmw
      * panel stops tea: stop button
      * panel refuses milk: busy with tea
   9  pump     BPGN   BPGN 2:0 eTmw   BPGN 1:0 eTmw   BPGN 4:0 etmw   BPGN 3:0 etmw
  10  grinder  BPGN   BPGN 3:0 eTmw   BPGN 2:0 eTmw   BPGN 1:0 etmw   BPGN 4:0 etmw
      * panel refuses water: busy with tea
  11  panel    BPGN   BPGN 4:0 etmw   BPGN 3:0 etmw   BPGN 2:0 etmw   BPGN 1:0 etmw
      * boiler ends tea
      * pump ends tea
      * panel starts milk

Timed orders: 0 served, 1 stopped, 0 refused, 0 unfinished

$ bus --slots 8 --miss panel@5 --order tea@2+5 --order milk@5 --order water@5
   0  boiler   BPGN   BPGN 1:0 etmw   BPGN 4:0 etmw   BPGN 3:0 etmw   BPGN 2:0 etmw
   1  pump     BPGN   BPGN 2:0 etmw   BPGN 1:0 etmw   BPGN 4:0 etmw   BPGN 3:0 etmw
   2  grinder  BPGN   BPGN 3:0 etmw   BPGN 2:0 etmw   BPGN 1:0 etmw   BPGN 4:0 etmw
      * panel starts tea
   3  panel    BPGN+t BPGN 4:0 eTmw   BPGN 3:0 eTmw   BPGN 2:0 etmw   BPGN 1:0 eTmw
      * boiler begins tea
      * pump begins tea
   4  boiler   BPGN   BPGN 1:0 eTmw   BPGN 4:0 eTmw   BPGN 3:0 etmw   BPGN 2:0 eTmw
   5  pump     BPGN   BPGN 2:0 eTmw   BPGN 1:0 eTmw   BPGN 4:0 etmw   B-GN 2:0 --m-
      * panel misses the frame
      * panel stops tea: missing pump
      * panel refuses milk: busy with tea
      * panel refuses water: missing pump
   6  grinder  BPGN   BPGN 3:0 eTmw   BPGN 2:0 eTmw   BPGN 1:0 etmw   B--N 2:1 --m-
   7  panel    B--N   BPG- 3:1 ----   BPG- 2:1 ----   BPG- 1:1 ----   B--N 1:0 --m-
      * boiler stops tea: missing panel
      * pump stops tea: missing panel

Timed orders: 0 served, 1 stopped, 0 refused, 0 unfinished

$ bus --slots 12 --reset grinder@4 --order espresso@2+3 --order tea@6 --order tea@6+1 --order water@6
   0  boiler   BPGN   BPGN 1:0 etmw   BPGN 4:0 etmw   BPGN 3:0 etmw   BPGN 2:0 etmw
   1  pump     BPGN   BPGN 2:0 etmw   BPGN 1:0 etmw   BPGN 4:0 etmw   BPGN 3:0 etmw
   2  grinder  BPGN   BPGN 3:0 etmw   BPGN 2:0 etmw   BPGN 1:0 etmw   BPGN 4:0 etmw
      * panel starts espresso
   3  panel    BPGN+e BPGN 4:0 Etmw   BPGN 3:0 Etmw   BPGN 2:0 Etmw   BPGN 1:0 Etmw
      * boiler begins espresso
      * pump begins espresso
      * grinder begins espresso
   4  boiler   BPGN   BPGN 1:0 Etmw   BPGN 4:0 Etmw   restarting      BPGN 2:0 Etmw
      * grinder is reset
      * grinder stops espresso: it's off the bus
   5  pump     BPGN   BPGN 2:0 Etmw   BPGN 1:0 Etmw   restarting      BPGN 3:0 Etmw
   6  grinder  none   BP-N 2:0 -tmw   BP-N 1:0 -tmw   ---- 1:0 quiet  BP-N 3:0 -tmw
      * boiler stops espresso: missing grinder
      * pump stops espresso: missing grinder
      * panel stops espresso: missing grinder
      * panel refuses tea: busy with espresso
      * panel starts tea
      * panel refuses water: busy with tea
   7  panel    BP-N+t BP-N 3:0 -Tmw   BP-N 2:0 -Tmw   BP-N 2:0 quiet  BP-N 1:0 -Tmw
      * boiler begins tea
      * pump begins tea
   8  boiler   BP-N   BP-N 1:0 -Tmw   BP-N 3:0 -Tmw   BP-N 3:0 quiet  BP-N 2:0 -Tmw
   9  pump     BP-N   BP-N 2:0 -Tmw   BP-N 1:0 -Tmw   BP-N 4:0 quiet  BP-N 3:0 -Tmw
  10  grinder  BPGN   BPGN 3:0 eTmw   BPGN 2:0 eTmw   BPGN 1:0 etmw   BPGN 4:0 eTmw
      * grinder joins: 4 agreeing, 0 disagreeing
  11  panel    BPGN   BPGN 4:0 etmw   BPGN 3:0 etmw   BPGN 2:0 etmw   BPGN 1:0 eTmw
      * boiler ends tea
      * pump ends tea

Timed orders: 0 served, 1 stopped, 0 refused, 1 unfinished

$ bus --slots 12 --order water@0+2 --order milk@1 --order tea@2+3 --order espresso@7 --stop 1 --stop 7
   0  boiler   BPGN   BPGN 1:0 etmw   BPGN 4:0 etmw   BPGN 3:0 etmw   BPGN 2:0 etmw
      * panel starts water
   1  pump     BPGN   BPGN 2:0 etmw   BPGN 1:0 etmw   BPGN 4:0 etmw   BPGN 3:0 etmw
      * panel stops water: stop button
      * panel starts milk
   2  grinder  BPGN   BPGN 3:0 etmw   BPGN 2:0 etmw   BPGN 1:0 etmw   BPGN 4:0 etmw
      * panel starts tea
   3  panel    BPGN+t BPGN 4:0 eTmw   BPGN 3:0 eTmw   BPGN 2:0 etmw   BPGN 1:0 eTmw
      * boiler begins tea
      * pump begins tea
   4  boiler   BPGN   BPGN 1:0 eTmw   BPGN 4:0 eTmw   BPGN 3:0 etmw   BPGN 2:0 eTmw
   5  pump     BPGN   BPGN 2:0 eTmw   BPGN 1:0 eTmw   BPGN 4:0 etmw   BPGN 3:0 eTmw
   6  grinder  BPGN   BPGN 3:0 eTmw   BPGN 2:0 eTmw   BPGN 1:0 etmw   BPGN 4:0 eTmw
   7  panel    BPGN   BPGN 4:0 etmw   BPGN 3:0 etmw   BPGN 2:0 etmw   BPGN 1:0 etmw
      * boiler ends tea
      * pump ends tea
      * panel stops tea: stop button
      * panel starts espresso
   8  boiler   BPGN   BPGN 1:0 etmw   BPGN 4:0 etmw   BPGN 3:0 etmw   BPGN 2:0 etmw
   9  pump     BPGN   BPGN 2:0 etmw   BPGN 1:0 etmw   BPGN 4:0 etmw   BPGN 3:0 etmw
  10  grinder  BPGN   BPGN 3:0 etmw   BPGN 2:0 etmw   BPGN 1:0 etmw   BPGN 4:0 etmw
  11  panel    BPGN   BPGN 4:0 etmw   BPGN 3:0 etmw   BPGN 2:0 etmw   BPGN 1:0 etmw

Timed orders: 0 served, 2 stopped, 0 refused, 0 unfinished

$ bus --slots 9 --cold --order water@6 --order espresso@7
   0  boiler   none   ---- 1:0 quiet  restarting      restarting      restarting
   1  pump     none   ---- 1:0 quiet  ---- 1:0 quiet  restarting      restarting
   2  grinder  none   ---- 1:0 quiet  ---- 1:0 quiet  ---- 1:0 quiet  restarting
   3  panel    none   ---- 1:0 quiet  ---- 1:0 quiet  ---- 1:0 quiet  ---- 1:0 quiet
   4  boiler   B---   B--- 1:0 ----   B--- 2:0 quiet  B--- 2:0 quiet  B--- 2:0 quiet
      * boiler joins: 1 agreeing, 0 disagreeing
   5  pump     BP--   BP-- 2:0 ----   BP-- 1:0 ----   BP-- 3:0 quiet  BP-- 3:0 quiet
      * pump joins: 2 agreeing, 0 disagreeing
   6  grinder  BPG-   BPG- 3:0 ----   BPG- 2:0 ----   BPG- 1:0 ----   BPG- 4:0 quiet
      * grinder joins: 3 agreeing, 0 disagreeing
      * panel refuses water: it's off the bus
   7  panel    BPGN   BPGN 4:0 etmw   BPGN 3:0 etmw   BPGN 2:0 etmw   BPGN 1:0 etmw
      * panel joins: 4 agreeing, 0 disagreeing
      * panel starts espresso
   8  boiler   BPGN   BPGN 1:0 etmw   BPGN 4:0 etmw   BPGN 3:0 etmw   BPGN 2:0 etmw
