$ bus --slots 14 --miss pump@13 --miss pump@0 --reset grinder@6-9000000000000000000 --reset grinder@3-8 --reset grinder@4 --order water@12 --order milk@12+1 --order water@12 --order tea@1
   0  boiler   BPGN   BPGN 1:0 etmw   -PGN 3:0 ---w   BPGN 3:0 etmw   BPGN 2:0 etmw
      * pump misses the frame
   1  pump     -PGN   B-GN 1:1 --m-   -PGN 1:0 ---w   B-GN 3:1 --m-   B-GN 2:1 --m-
      * panel refuses tea: missing pump
   2  grinder  B-GN   B-GN 2:1 --m-   -P-N 1:1 ---w   B-GN 1:0 --m-   B-GN 3:1 --m-
   3  panel    B-GN   B-GN 3:1 --m-   -P-- 1:2 ----   restarting      B-GN 1:0 --m-
      * grinder is reset
   4  boiler   B-GN   B-GN 1:0 --m-   -P-- 1:3 ----   restarting      B-GN 2:0 --m-
   5  pump     none   B-GN 1:0 --m-   ---- 1:0 quiet  restarting      B-GN 2:0 --m-
      * pump goes quiet: 1 agreeing, 3 disagreeing
   6  grinder  none   B--N 1:0 --m-   ---- 1:0 quiet  restarting      B--N 2:0 --m-
      * grinder is down for its slot, and waits another round
   7  panel    B--N   B--N 2:0 --m-   B--N 2:0 quiet  restarting      B--N 1:0 --m-
   8  boiler   B--N   B--N 1:0 --m-   B--N 3:0 quiet  restarting      B--N 2:0 --m-
   9  pump     BP-N   BP-N 2:0 -tmw   BP-N 1:0 -tmw   restarting      BP-N 3:0 -tmw
      * pump joins: 3 agreeing, 0 disagreeing
  10  grinder  none   BP-N 2:0 -tmw   BP-N 1:0 -tmw   restarting      BP-N 3:0 -tmw
      * grinder is down for its slot, and waits another round
  11  panel    BP-N   BP-N 3:0 -tmw   BP-N 2:0 -tmw   restarting      BP-N 1:0 -tmw
  12  boiler   BP-N   BP-N 1:0 -tmw   BP-N 3:0 -tmw   restarting      BP-N 2:0 -tmw
      * panel starts water
      * panel starts milk
      * panel refuses water: busy with milk
  13  pump     BP-N   BP-N 2:0 -tmw   BP-N 1:0 -tmw   restarting      BP-N 3:0 -tMw

Timed orders: 0 served, 0 stopped, 0 refused, 1 unfinished
