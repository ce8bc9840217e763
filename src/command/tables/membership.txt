$ bus --cold -n 8
   0  boiler   none   ---- 1:0 quiet  restarting      restarting      restarting
   1  pump     none   ---- 1:0 quiet  ---- 1:0 quiet  restarting      restarting
   2  grinder  none   ---- 1:0 quiet  ---- 1:0 quiet  ---- 1:0 quiet  restarting
   3  panel    none   ---- 1:0 quiet  ---- 1:0 quiet  ---- 1:0 quiet  ---- 1:0 quiet
   4  boiler   B---   B--- 1:0 ----   B--- 2:0 quiet  B--- 2:0 quiet  B--- 2:0 quiet
      * boiler joins: 1 agreeing, 0 disagreeing
   5  pump     BP--   BP-- 2:0 ----   BP-- 1:0 ----   BP-- 3:0 quiet  BP-- 3:0 quiet
      * pump joins: 2 agreeing, 0 disagreeing
   6  grinder  BPG-   BPG- 3:0 ----   BPG- 2:0 ----   BPG- 1:0 ----   BPG- 4:0 quiet
      * grinder joins: 3 agreeing, 0 disagreeing
   7  panel    BPGN   BPGN 4:0 etmw   BPGN 3:0 etmw   BPGN 2:0 etmw   BPGN 1:0 etmw
      * panel joins: 4 agreeing, 0 disagreeing

$ bus --miss grinder@3 -n 11
   0  boiler   BPGN   BPGN 1:0 etmw   BPGN 4:0 etmw   BPGN 3:0 etmw   BPGN 2:0 etmw
   1  pump     BPGN   BPGN 2:0 etmw   BPGN 1:0 etmw   BPGN 4:0 etmw   BPGN 3:0 etmw
   2  grinder  BPGN   BPGN 3:0 etmw   BPGN 2:0 etmw   BPGN 1:0 etmw   BPGN 4:0 etmw
   3  panel    BPGN   BPGN 4:0 etmw   BPGN 3:0 etmw   BPG- 1:0 ----   BPGN 1:0 etmw
      * grinder misses the frame
   4  boiler   BPGN   BPGN 1:0 etmw   BPGN 4:0 etmw   -PG- 1:1 ----   BPGN 2:0 etmw
   5  pump     BPGN   BPGN 2:0 etmw   BPGN 1:0 etmw   --G- 1:2 ----   BPGN 3:0 etmw
   6  grinder  none   BP-N 2:0 -tmw   BP-N 1:0 -tmw   ---- 1:0 quiet  BP-N 3:0 -tmw
      * grinder goes quiet: 1 agreeing, 2 disagreeing
   7  panel    BP-N   BP-N 3:0 -tmw   BP-N 2:0 -tmw   BP-N 2:0 quiet  BP-N 1:0 -tmw
   8  boiler   BP-N   BP-N 1:0 -tmw   BP-N 3:0 -tmw   BP-N 3:0 quiet  BP-N 2:0 -tmw
   9  pump     BP-N   BP-N 2:0 -tmw   BP-N 1:0 -tmw   BP-N 4:0 quiet  BP-N 3:0 -tmw
  10  grinder  BPGN   BPGN 3:0 etmw   BPGN 2:0 etmw   BPGN 1:0 etmw   BPGN 4:0 etmw
      * grinder joins: 4 agreeing, 0 disagreeing

$ bus --slots 13 --miss all@4
   0  boiler   BPGN   BPGN 1:0 etmw   BPGN 4:0 etmw   BPGN 3:0 etmw   BPGN 2:0 etmw
   1  pump     BPGN   BPGN 2:0 etmw   BPGN 1:0 etmw   BPGN 4:0 etmw   BPGN 3:0 etmw
   2  grinder  BPGN   BPGN 3:0 etmw   BPGN 2:0 etmw   BPGN 1:0 etmw   BPGN 4:0 etmw
   3  panel    BPGN   BPGN 4:0 etmw   BPGN 3:0 etmw   BPGN 2:0 etmw   BPGN 1:0 etmw
   4  boiler   BPGN   BPGN 1:0 etmw   -PGN 3:0 ---w   -PGN 2:0 ---w   -PGN 1:0 ---w
      * pump misses the frame
      * grinder misses the frame
      * panel misses the frame
   5  pump     -PGN   B-GN 1:1 --m-   -PGN 1:0 ---w   -PGN 3:0 ---w   -PGN 2:0 ---w
   6  grinder  -PGN   B--N 1:2 --m-   -PGN 2:0 ---w   -PGN 1:0 ---w   -PGN 3:0 ---w
   7  panel    -PGN   B--- 1:3 ----   -PGN 3:0 ---w   -PGN 2:0 ---w   -PGN 1:0 ---w
   8  boiler   none   ---- 1:0 quiet  -PGN 3:0 ---w   -PGN 2:0 ---w   -PGN 1:0 ---w
      * boiler goes quiet: 1 agreeing, 3 disagreeing
   9  pump     -PGN   -PGN 2:0 quiet  -PGN 1:0 ---w   -PGN 3:0 ---w   -PGN 2:0 ---w
  10  grinder  -PGN   -PGN 3:0 quiet  -PGN 2:0 ---w   -PGN 1:0 ---w   -PGN 3:0 ---w
  11  panel    -PGN   -PGN 4:0 quiet  -PGN 3:0 ---w   -PGN 2:0 ---w   -PGN 1:0 ---w
  12  boiler   BPGN   BPGN 1:0 etmw   BPGN 4:0 etmw   BPGN 3:0 etmw   BPGN 2:0 etmw
      * boiler joins: 4 agreeing, 0 disagreeing

$ bus --slots 13 --miss pump,grinder@4
   0  boiler   BPGN   BPGN 1:0 etmw   BPGN 4:0 etmw   BPGN 3:0 etmw   BPGN 2:0 etmw
   1  pump     BPGN   BPGN 2:0 etmw   BPGN 1:0 etmw   BPGN 4:0 etmw   BPGN 3:0 etmw
   2  grinder  BPGN   BPGN 3:0 etmw   BPGN 2:0 etmw   BPGN 1:0 etmw   BPGN 4:0 etmw
   3  panel    BPGN   BPGN 4:0 etmw   BPGN 3:0 etmw   BPGN 2:0 etmw   BPGN 1:0 etmw
   4  boiler   BPGN   BPGN 1:0 etmw   -PGN 3:0 ---w   -PGN 2:0 ---w   BPGN 2:0 etmw
      * pump misses the frame
      * grinder misses the frame
   5  pump     -PGN   B-GN 1:1 --m-   -PGN 1:0 ---w   -PGN 3:0 ---w   B-GN 2:1 --m-
   6  grinder  -PGN   B--N 1:2 --m-   -PGN 2:0 ---w   -PGN 1:0 ---w   B--N 2:2 --m-
   7  panel    none   B--- 1:2 ----   -PG- 2:0 ----   -PG- 1:0 ----   ---- 1:0 quiet
      * panel goes quiet: 2 agreeing, 2 disagreeing
   8  boiler   none   ---- 1:0 quiet  -PG- 2:0 ----   -PG- 1:0 ----   ---- 1:0 quiet
      * boiler goes quiet: 1 agreeing, 2 disagreeing
   9  pump     -PG-   -PG- 2:0 quiet  -PG- 1:0 ----   -PG- 2:0 ----   -PG- 2:0 quiet
  10  grinder  -PG-   -PG- 3:0 quiet  -PG- 2:0 ----   -PG- 1:0 ----   -PG- 3:0 quiet
  11  panel    -PGN   -PGN 4:0 quiet  -PGN 3:0 ---w   -PGN 2:0 ---w   -PGN 1:0 ---w
      * panel joins: 3 agreeing, 0 disagreeing
  12  boiler   BPGN   BPGN 1:0 etmw   BPGN 4:0 etmw   BPGN 3:0 etmw   BPGN 2:0 etmw
      * boiler joins: 4 agreeing, 0 disagreeing

$ bus --slots 13 --miss boiler@0-12 --reset panel@5 --order water@12 --order tea@12
   0  boiler   BPGN   BPGN 1:0 etmw   BPGN 4:0 etmw   BPGN 3:0 etmw   BPGN 2:0 etmw
   1  pump     BPGN   B-GN 1:0 --m-   BPGN 1:0 etmw   BPGN 4:0 etmw   BPGN 3:0 etmw
      * boiler misses the frame
   2  grinder  BPGN   B--N 1:0 --m-   BPGN 2:0 etmw   BPGN 1:0 etmw   BPGN 4:0 etmw
      * boiler misses the frame
   3  panel    BPGN   B--- 1:0 ----   BPGN 3:0 etmw   BPGN 2:0 etmw   BPGN 1:0 etmw
      * boiler misses the frame
   4  boiler   B---   B--- 1:0 ----   -PGN 3:1 ---w   -PGN 2:1 ---w   -PGN 1:1 ---w
   5  pump     -PGN   B--- 1:0 ----   -PGN 1:0 ---w   -PGN 3:1 ---w   restarting
      * boiler misses the frame
      * panel is reset
   6  grinder  -PGN   B--- 1:0 ----   -PGN 2:0 ---w   -PGN 1:0 ---w   restarting
      * boiler misses the frame
   7  panel    none   B--- 1:0 ----   -PG- 2:0 ----   -PG- 1:0 ----   ---- 1:0 quiet
   8  boiler   B---   B--- 1:0 ----   -PG- 2:1 ----   -PG- 1:1 ----   B--- 2:0 quiet
   9  pump     -PG-   B--- 1:0 ----   -PG- 1:0 ----   -PG- 2:1 ----   -PG- 2:1 quiet
      * boiler misses the frame
  10  grinder  -PG-   B--- 1:0 ----   -PG- 2:0 ----   -PG- 1:0 ----   -PG- 3:1 quiet
      * boiler misses the frame
  11  panel    -PGN   B--- 1:0 ----   -PGN 3:0 ---w   -PGN 2:0 ---w   -PGN 1:0 ---w
      * boiler misses the frame
      * panel joins: 3 agreeing, 1 disagreeing
  12  boiler   B---   B--- 1:0 ----   -PGN 3:1 ---w   -PGN 2:1 ---w   -PGN 1:1 ---w
      * panel starts water
      * panel refuses tea: missing boiler
