ֹZ-~VY;h;ש•ײקָ-#.ˆ®b•ֱ׀_
ûU_סח×