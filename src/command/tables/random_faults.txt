$ bus -n 16 --miss-rate 0.1 --reset-rate 0.03 --seed 7
   0  boiler   BPGN   BPGN 1:0 etmw   BPGN 4:0 etmw   BPGN 3:0 etmw   BPGN 2:0 etmw
   1  pump     BPGN   BPGN 2:0 etmw   BPGN 1:0 etmw   BPGN 4:0 etmw   BPGN 3:0 etmw
   2  grinder  BPGN   BPGN 3:0 etmw   BPGN 2:0 etmw   BPGN 1:0 etmw   BPGN 4:0 etmw
   3  panel    BPGN   BPGN 4:0 etmw   BPGN 3:0 etmw   BPG- 1:0 ----   BPGN 1:0 etmw
      * grinder misses the frame
   4  boiler   BPGN   BPGN 1:0 etmw   BPGN 4:0 etmw   -PG- 1:1 ----   BPGN 2:0 etmw
   5  pump     BPGN   BPGN 2:0 etmw   BPGN 1:0 etmw   --G- 1:2 ----   BPGN 3:0 etmw
   6  grinder  none   BP-N 2:0 -tmw   BP-N 1:0 -tmw   ---- 1:0 quiet  BP-N 3:0 -tmw
      * grinder goes quiet: 1 agreeing, 2 disagreeing
   7  panel    BP-N   BP-N 3:0 -tmw   BP-N 2:0 -tmw   BP-N 2:0 quiet  BP-N 1:0 -tmw
   8  boiler   BP-N   BP-N 1:0 -tmw   BP-N 3:0 -tmw   BP-N 3:0 quiet  BP-N 2:0 -tmw
   9  pump     BP-N   BP-N 2:0 -tmw   BP-N 1:0 -tmw   BP-N 4:0 quiet  BP-N 3:0 -tmw
  10  grinder  BPGN   BP-N 2:0 -tmw   BP-N 1:0 -tmw   BPGN 1:0 etmw   BPGN 4:0 etmw
      * boiler misses the frame
      * pump misses the frame
      * grinder joins: 4 agreeing, 0 disagreeing
  11  panel    BPGN   BP-- 2:1 ----   BP-- 1:1 ----   BPGN 2:0 etmw   BPGN 1:0 etmw
  12  boiler   BP--   BP-- 1:0 ----   BP-- 2:1 ----   -PGN 2:1 ---w   -PGN 1:1 ---w
  13  pump     BP--   BP-- 2:0 ----   BP-- 1:0 ----   --GN 2:2 ----   restarting
      * panel is reset
  14  grinder  none   BP-- 2:0 ----   BP-- 1:0 ----   ---- 1:0 quiet  restarting
      * grinder goes quiet: 2 agreeing, 2 disagreeing
  15  panel    none   BP-- 2:0 ----   BP-- 1:0 ----   ---- 1:0 quiet  ---- 1:0 quiet
