$ bus --slots 23 --order tea@2+5 --order milk@8+1 --order water@11 --stop 8
   0  boiler   BPGN   BPGN 1:0 etmw   BPGN 4:0 etmw   BPGN 3:0 etmw   BPGN 2:0 etmw
   1  pump     BPGN   BPGN 2:0 etmw   BPGN 1:0 etmw   BPGN 4:0 etmw   BPGN 3:0 etmw
   2  grinder  BPGN   BPGN 3:0 etmw   BPGN 2:0 etmw   BPGN 1:0 etmw   BPGN 4:0 etmw
      * panel starts tea
   3  panel    BPGN+t BPGN 4:0 eTmw   BPGN 3:0 eTmw   BPGN 2:0 etmw   BPGN 1:0 eTmw
      * boiler begins tea
      * pump begins tea
   4  boiler   BPGN   BPGN 1:0 eTmw   BPGN 4:0 eTmw   BPGN 3:0 etmw   BPGN 2:0 eTmw
   5  pump     BPGN   BPGN 2:0 eTmw   BPGN 1:0 eTmw   BPGN 4:0 etmw   BPGN 3:0 eTmw
   6  grinder  BPGN   BPGN 3:0 eTmw   BPGN 2:0 eTmw   BPGN 1:0 etmw   BPGN 4:0 eTmw
   7  panel    BPGN+t BPGN 4:0 eTmw   BPGN 3:0 eTmw   BPGN 2:0 etmw   BPGN 1:0 eTmw
   8  boiler   BPGN   BPGN 1:0 eTmw   BPGN 4:0 eTmw   BPGN 3:0 etmw   BPGN 2:0 etmw
      * panel stops tea: stop button
      * panel starts milk
   9  pump     BPGN   BPGN 2:0 eTmw   BPGN 1:0 eTmw   BPGN 4:0 etmw   BPGN 3:0 etMw
  10  grinder  BPGN   BPGN 3:0 eTmw   BPGN 2:0 eTmw   BPGN 1:0 etmw   BPGN 4:0 etMw
  11  panel    BPGN   BPGN 4:0 etmw   BPGN 3:0 etmw   BPGN 2:0 etmw   BPGN 1:0 etMw
      * boiler ends tea
      * pump ends tea
      * panel delays milk: ending tea first
      * panel refuses water: busy with milk
  12  boiler   BPGN   BPGN 1:0 etmw   BPGN 4:0 etmw   BPGN 3:0 etmw   BPGN 2:0 etMw
  13  pump     BPGN   BPGN 2:0 etmw   BPGN 1:0 etmw   BPGN 4:0 etmw   BPGN 3:0 etMw
  14  grinder  BPGN   BPGN 3:0 etmw   BPGN 2:0 etmw   BPGN 1:0 etmw   BPGN 4:0 etMw
  15  panel    BPGN+m BPGN 4:0 etMw   BPGN 3:0 etmw   BPGN 2:0 etmw   BPGN 1:0 etMw
      * boiler begins milk
  16  boiler   BPGN   BPGN 1:0 etMw   BPGN 4:0 etmw   BPGN 3:0 etmw   BPGN 2:0 etMw
  17  pump     BPGN   BPGN 2:0 etMw   BPGN 1:0 etmw   BPGN 4:0 etmw   BPGN 3:0 etMw
  18  grinder  BPGN   BPGN 3:0 etMw   BPGN 2:0 etmw   BPGN 1:0 etmw   BPGN 4:0 etMw
  19  panel    BPGN   BPGN 4:0 etmw   BPGN 3:0 etmw   BPGN 2:0 etmw   BPGN 1:0 etMw
      * boiler ends milk
  20  boiler   BPGN   BPGN 1:0 etmw   BPGN 4:0 etmw   BPGN 3:0 etmw   BPGN 2:0 etMw
  21  pump     BPGN   BPGN 2:0 etmw   BPGN 1:0 etmw   BPGN 4:0 etmw   BPGN 3:0 etMw
  22  grinder  BPGN   BPGN 3:0 etmw   BPGN 2:0 etmw   BPGN 1:0 etmw   BPGN 4:0 etmw
      * panel serves milk

Timed orders: 1 served, 1 stopped, 0 refused, 0 unfinished

$ bus --slots 16 --order tea@2+5 --order tea@4+2 --order milk@12+1 --stop 4 --stop 12 --stop 15
   0  boiler   BPGN   BPGN 1:0 etmw   BPGN 4:0 etmw   BPGN 3:0 etmw   BPGN 2:0 etmw
   1  pump     BPGN   BPGN 2:0 etmw   BPGN 1:0 etmw   BPGN 4:0 etmw   BPGN 3:0 etmw
   2  grinder  BPGN   BPGN 3:0 etmw   BPGN 2:0 etmw   BPGN 1:0 etmw   BPGN 4:0 etmw
      * panel starts tea
   3  panel    BPGN+t BPGN 4:0 eTmw   BPGN 3:0 eTmw   BPGN 2:0 etmw   BPGN 1:0 eTmw
      * boiler begins tea
      * pump begins tea
   4  boiler   BPGN   BPGN 1:0 eTmw   BPGN 4:0 eTmw   BPGN 3:0 etmw   BPGN 2:0 etmw
      * panel stops tea: stop button
      * panel starts tea
   5  pump     BPGN   BPGN 2:0 eTmw   BPGN 1:0 eTmw   BPGN 4:0 etmw   BPGN 3:0 eTmw
   6  grinder  BPGN   BPGN 3:0 eTmw   BPGN 2:0 eTmw   BPGN 1:0 etmw   BPGN 4:0 eTmw
   7  panel    BPGN   BPGN 4:0 etmw   BPGN 3:0 etmw   BPGN 2:0 etmw   BPGN 1:0 eTmw
      * boiler ends tea
      * pump ends tea
      * panel delays tea: ending tea first
   8  boiler   BPGN   BPGN 1:0 etmw   BPGN 4:0 etmw   BPGN 3:0 etmw   BPGN 2:0 eTmw
   9  pump     BPGN   BPGN 2:0 etmw   BPGN 1:0 etmw   BPGN 4:0 etmw   BPGN 3:0 eTmw
  10  grinder  BPGN   BPGN 3:0 etmw   BPGN 2:0 etmw   BPGN 1:0 etmw   BPGN 4:0 eTmw
  11  panel    BPGN+t BPGN 4:0 eTmw   BPGN 3:0 eTmw   BPGN 2:0 etmw   BPGN 1:0 eTmw
      * boiler begins tea
      * pump begins tea
  12  boiler   BPGN   BPGN 1:0 eTmw   BPGN 4:0 eTmw   BPGN 3:0 etmw   BPGN 2:0 etmw
      * panel stops tea: stop button
      * panel starts milk
  13  pump     BPGN   BPGN 2:0 eTmw   BPGN 1:0 eTmw   BPGN 4:0 etmw   BPGN 3:0 etMw
  14  grinder  BPGN   BPGN 3:0 eTmw   BPGN 2:0 eTmw   BPGN 1:0 etmw   BPGN 4:0 etMw
  15  panel    BPGN   BPGN 4:0 etmw   BPGN 3:0 etmw   BPGN 2:0 etmw   BPGN 1:0 etmw
      * boiler ends tea
      * pump ends tea
      * panel stops milk: stop button

Timed orders: 0 served, 3 stopped, 0 refused, 0 unfinished

$ bus --slots 8 --reset pump@5 --order tea@2+5 --order milk@4+1 --stop 4
   0  boiler   BPGN   BPGN 1:0 etmw   BPGN 4:0 etmw   BPGN 3:0 etmw   BPGN 2:0 etmw
   1  pump     BPGN   BPGN 2:0 etmw   BPGN 1:0 etmw   BPGN 4:0 etmw   BPGN 3:0 etmw
   2  grinder  BPGN   BPGN 3:0 etmw   BPGN 2:0 etmw   BPGN 1:0 etmw   BPGN 4:0 etmw
      * panel starts tea
   3  panel    BPGN+t BPGN 4:0 eTmw   BPGN 3:0 eTmw   BPGN 2:0 etmw   BPGN 1:0 eTmw
      * boiler begins tea
      * pump begins tea
   4  boiler   BPGN   BPGN 1:0 eTmw   BPGN 4:0 eTmw   BPGN 3:0 etmw   BPGN 2:0 etmw
      * panel stops tea: stop button
      * panel starts milk
   5  pump     none   B-GN 1:0 --m-   restarting      B-GN 3:0 --m-   B-GN 2:0 --M-
      * pump is reset
      * boiler stops tea: missing pump
      * pump stops tea: it's off the bus
   6  grinder  B-GN   B-GN 2:0 --m-   restarting      B-GN 1:0 --m-   B-GN 3:0 --M-
   7  panel    B-GN+m B-GN 3:0 --M-   restarting      B-GN 2:0 --m-   B-GN 1:0 --M-
      * boiler begins milk

Timed orders: 0 served, 1 stopped, 0 refused, 1 unfinished
