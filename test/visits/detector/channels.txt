p_0001.xdi: summed 1 2 3 8 9 10; skipped 4
p_0002.xdi: summed 1 3 8 9; skipped 4; dead 2; departing 10
p_0003.xdi: summed 1 3 8; skipped 4; dead 2 9; departing 10
