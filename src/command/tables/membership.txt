$ bus --cold -n 8
   0  boiler   none   ---- 1:0 quiet  restarting      restarting      restarting
   1  pump     none   ---- 1:0 quiet  ---- 1:0 quiet  restarting      restarting
   2  grinder  none   ---- 1:0 quiet  ---- 1:0 quiet  ---- 1:0 quiet  restarting
   3  panel    none   ---- 1:0 quiet  ---- 1:0 quiet  ---- 1:0 quiet  ---- 1:0 quiet
   4  boiler   B---   B--- 1:0 ----   B--- 2:0 quiet  B--- 2:0 quiet  B--- 2:0 quiet
      * boiler joins: 1 agreeing, 0 disagreeing
   5  pump     BP--   BP-- 2:0 ----   BP-- 1:0 ----   BP-- 3:0 quiet  BP-- 3:0 quiet
      * pump joins: 2 agreeing, 0 disagreeing
   6  grinder  BPG-   BPG- 3:0 ----   BPG- 2:0 ----   BPG- 1:0 ----   BPG- 4:0 quiet
      * grinder joins: 3 agreeing, 0 disagreeing
   7  panel    BPGN   BPGN 4:0 etmw   BPGN 3:0 etmw   BPGN 2:0 etmw   BPGN 1:0 etmw
      * panel joins: 4 agreeing, 0 disagreeing

$ bus --miss grinder@3 -n 11
   0  boiler   BPGN   BPGN 1:0 etmw   BPGN 4:0 etmw   BPGN 3:0 etmw   BPGN 2:0 etmw
   1  pump     BPGN   BPGN 2:0 etmw   BPGN 1:0 etmw   BPGN 4:0 etmw   BPGN 3:0 etmw
   2  grinder  BPGN   BPGN 3:0 etmw   BPGN 2:0 etmw   BPGN 1:0 etmw   BPGN 4:0 etmw
   3  panel    BPGN   BPGN 4:0 etmw   BPGN 3:0 etmw   BPG- 1:0 ----   BPGN 1:0 etmw
      * grinder misses the frame
   4  boiler   BPGN   BPGN 1:0 etmw   BPGN 4:0 etmw   -PG- 1:1 ----   BPGN 2:0 etmw
   5  pump     BPGN   BPGN 2:0 etmw   BPGN 1:0 etmw   --G- 1:2 ----   BPGN 3:0 etmw
   6  grinder  none   BP-N 2:0 -tmw   BP-N 1:0 -tmw   ---- 1:0 quiet  BP-N 3:0 -tmw
      * grinder goes quiet: 1 agreeing, 2 disagreeing
   7  panel    BP-N   BP-N 3:0 -tmw   BP-N 2:0 -tmw   BP-N 2:0 quiet  BP-N 1:0 -tmw
   8  boiler   BP-N   BP-N 1:0 -tmw   BP-N 3:0 -tmw   BP-N 3:0 quiet  BP-N 2:0 -tmw
   9  pump     BP-N   BP-N 2:0 -tmw   BP-N 1:0 -tmw   BP-N 4:0 quiet  BP-N 3:0 -tmw
  10  grinder  BPGN   BPGN 3:0 etmw   BPGN 2:0 etmw   BPGN 1:0 etmw   BPGN 4:0 etmw
      * grinder joins: 4 agreeing, 0 disagreeing
