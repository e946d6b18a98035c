{"figure":{"rows":6,"nodes":[{"type":"piece","id":0,"number":"FR-100"},{"type":"group","id":1,"name":"Toolbar ends","kind":{"repeated":2},"members":[{"type":"piece","id":1,"number":"FR-104"}]},{"type":"group","id":2,"name":"Row unit","kind":"every_row","members":[{"type":"piece","id":2,"number":"HW-5070"},{"type":"piece","id":3,"number":"HW-5070"},{"type":"piece","id":4,"number":"FR-210"},{"type":"group","id":3,"name":"U-bolt nuts","kind":{"repeated":2},"members":[{"type":"piece","id":5,"number":"HW-3010"},{"type":"piece","id":6,"number":"HW-3010"}]},{"type":"piece","id":7,"number":"FR-240"},{"type":"group","id":4,"name":"Linkage, each side","kind":{"repeated":2},"members":[{"type":"piece","id":8,"number":"FR-220"},{"type":"piece","id":9,"number":"FR-226"},{"type":"piece","id":10,"number":"HW-1025"},{"type":"piece","id":11,"number":"FR-220"},{"type":"piece","id":12,"number":"FR-226"},{"type":"piece","id":13,"number":"HW-1025"}]},{"type":"piece","id":14,"number":"FR-300"},{"type":"piece","id":15,"number":"SD-410"},{"type":"piece","id":16,"number":"SD-412"},{"type":"piece","id":17,"number":"SD-450"},{"type":"piece","id":18,"number":"SD-430"},{"type":"group","id":5,"name":"Meter wear kit","kind":{"kit":"KT-430"},"members":[{"type":"piece","id":20,"number":"SD-436"},{"type":"piece","id":19,"number":"SD-434"}]},{"type":"piece","id":21,"number":"SD-440"},{"type":"piece","id":22,"number":"SD-432"},{"type":"piece","id":23,"number":"SD-446"},{"type":"piece","id":34,"number":"SD-476"},{"type":"piece","id":35,"number":"SD-470"},{"type":"piece","id":36,"number":"SD-472"},{"type":"group","id":6,"name":"Opener, each side","kind":{"repeated":2},"members":[{"type":"group","id":7,"name":"Shim stack","kind":{"repeated":3},"members":[{"type":"piece","id":24,"number":"OP-520"}]},{"type":"group","id":8,"name":"Opener blade kit","kind":{"kit":"KT-510"},"members":[{"type":"piece","id":25,"number":"OP-510"},{"type":"piece","id":26,"number":"OP-512"},{"type":"piece","id":27,"number":"OP-514"},{"type":"group","id":10,"name":"Repeated set","kind":{"repeated":6},"members":[{"type":"piece","id":29,"number":"HW-0406"}]}]},{"type":"piece","id":28,"number":"HW-1220"}]},{"type":"group","id":9,"name":"Gauge wheel, each side","kind":{"repeated":2},"members":[{"type":"piece","id":30,"number":"WH-610"},{"type":"piece","id":31,"number":"WH-612"},{"type":"piece","id":32,"number":"WH-614"},{"type":"piece","id":33,"number":"WH-620"}]},{"type":"piece","id":37,"number":"WH-650"},{"type":"piece","id":38,"number":"WH-656"},{"type":"piece","id":39,"number":"WH-658"},{"type":"piece","id":40,"number":"WH-620"},{"type":"piece","id":41,"number":"WH-652"},{"type":"piece","id":42,"number":"WH-652"},{"type":"piece","id":43,"number":"WH-620"},{"type":"piece","id":44,"number":"HW-1220"},{"type":"piece","id":45,"number":"RC-710"},{"type":"piece","id":46,"number":"RC-712"},{"type":"piece","id":47,"number":"HW-1220"}]}],"callouts":{"places":["FR-100","FR-104","HW-5070","FR-210","HW-3010","FR-240","FR-220","FR-226","HW-1025","FR-300","SD-410","SD-450","SD-430","SD-434","KT-430","SD-436","SD-440","SD-432","SD-446","SD-476","SD-470","SD-472","OP-520","KT-510","OP-510","OP-512","OP-514","HW-0406","HW-1220","WH-610","WH-612","WH-614","WH-620","WH-650","WH-656","WH-658","RC-710","SD-412","WH-652","RC-712"]}},"parts_csv":"Part number,Description,Quantity,Sold only in kit\nFR-100,\"Toolbar, 7 in square\",1,\nFR-104,End cap,2,\nFR-210,Mounting plate,6,\nFR-220,Parallel arm,24,\nFR-226,\"Bushing, flanged\",24,\nFR-240,Down-force spring,6,\nFR-300,Shank,6,\nSD-410,\"Hopper, 1.6 bushel\",6,\nSD-412,Hopper lid,6,\nSD-430,Meter housing,6,\nSD-432,Meter cover,6,\nSD-434,Meter seal,6,KT-430\nSD-436,Meter brush,6,KT-430\nSD-440,\"Seed plate, 24 cell\",6,\nSD-446,Knob,8,\nSD-450,\"Sprocket, 14 tooth\",6,\nSD-455,\"Drive chain, 64 link\",6,\nSD-470,Seed tube,6,\nSD-472,Seed sensor,6,\nSD-476,Tube guard,6,\nOP-510,\"Opener blade, 15 in\",12,KT-510\nOP-512,Opener bearing,12,KT-510\nOP-514,Hub cap,12,KT-510\nOP-520,Shim,36,\nWH-610,Gauge wheel arm,12,\nWH-612,Gauge tire,12,\nWH-614,Gauge rim,12,\nWH-620,\"Wheel bearing, sealed\",24,\nWH-650,Tail bracket,6,\nWH-652,Closing wheel,12,\nWH-656,Closing spring,6,\nWH-658,Pressure lever,6,\nRC-710,Row cleaner arm,6,\nRC-712,Row cleaner wheel,6,\nHW-0406,\"Rivet, 1/4 in\",72,KT-510\nHW-1025,\"Pivot bolt, 5/8 × 2-1/2\",24,\nHW-1220,\"Axle bolt, 3/4 × 2\",24,\nHW-3010,\"Flange nut, 5/8 in\",24,\nHW-5070,\"U-bolt, 5/8 × 7\",12,\nKT-430,Meter wear kit,6,\nKT-510,Opener blade kit,12,\n"}
