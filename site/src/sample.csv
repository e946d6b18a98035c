Part number,Description,Quantity,Sold only in kit
FR-100,"Toolbar, 7 in square",1,
FR-104,End cap,2,
FR-210,Mounting plate,6,
FR-220,Parallel arm,24,
FR-226,"Bushing, flanged",24,
FR-240,Down-force spring,6,
FR-300,Shank,6,
SD-410,"Hopper, 1.6 bushel",6,
SD-412,Hopper lid,6,
SD-430,Meter housing,6,
SD-432,Meter cover,6,
SD-434,Meter seal,6,KT-430
SD-436,Meter brush,6,KT-430
SD-440,"Seed plate, 24 cell",6,
SD-446,Knob,8,
SD-450,"Sprocket, 14 tooth",6,
SD-455,"Drive chain, 64 link",6,
SD-470,Seed tube,6,
SD-472,Seed sensor,6,
SD-476,Tube guard,6,
OP-510,"Opener blade, 15 in",12,KT-510
OP-512,Opener bearing,12,KT-510
OP-514,Hub cap,12,KT-510
OP-520,Shim,36,
WH-610,Gauge wheel arm,12,
WH-612,Gauge tire,12,
WH-614,Gauge rim,12,
WH-620,"Wheel bearing, sealed",24,
WH-650,Tail bracket,6,
WH-652,Closing wheel,12,
WH-656,Closing spring,6,
WH-658,Pressure lever,6,
RC-710,Row cleaner arm,6,
RC-712,Row cleaner wheel,6,
HW-0406,"Rivet, 1/4 in",72,KT-510
HW-1025,"Pivot bolt, 5/8 × 2-1/2",24,
HW-1220,"Axle bolt, 3/4 × 2",24,
HW-3010,"Flange nut, 5/8 in",24,
HW-5070,"U-bolt, 5/8 × 7",12,
KT-430,Meter wear kit,6,
KT-510,Opener blade kit,12,
