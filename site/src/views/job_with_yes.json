{"figure":{"rows":6,"nodes":[{"type":"piece","id":0,"number":"FR-100"},{"type":"group","id":1,"name":"Toolbar ends","kind":{"repeated":2},"members":[{"type":"piece","id":1,"number":"FR-104"}]},{"type":"group","id":2,"name":"Row unit","kind":"every_row","members":[{"type":"piece","id":2,"number":"HW-5070"},{"type":"piece","id":3,"number":"HW-5070"},{"type":"piece","id":4,"number":"FR-210"},{"type":"group","id":3,"name":"U-bolt nuts","kind":{"repeated":2},"members":[{"type":"piece","id":5,"number":"HW-3010"},{"type":"piece","id":6,"number":"HW-3010"}]},{"type":"piece","id":7,"number":"FR-240"},{"type":"group","id":4,"name":"Linkage, each side","kind":{"repeated":2},"members":[{"type":"piece","id":8,"number":"FR-220"},{"type":"piece","id":9,"number":"FR-226"},{"type":"piece","id":10,"number":"HW-1052"},{"type":"piece","id":11,"number":"FR-220"},{"type":"piece","id":12,"number":"FR-226"},{"type":"piece","id":13,"number":"HW-1052"}]},{"type":"piece","id":14,"number":"FR-300"},{"type":"piece","id":15,"number":"SD-410"},{"type":"piece","id":16},{"type":"piece","id":17,"number":"SD-450"},{"type":"piece","id":18,"number":"SD-430"},{"type":"piece","id":19,"number":"SD-434"},{"type":"group","id":5,"name":"Meter wear kit","kind":{"kit":"KT-430"},"members":[{"type":"piece","id":20,"number":"SD-436"}]},{"type":"piece","id":21,"number":"SD-440"},{"type":"piece","id":22,"number":"SD-432"},{"type":"piece","id":23,"number":"SD-446"},{"type":"piece","id":34,"number":"SD-476"},{"type":"piece","id":35,"number":"SD-470"},{"type":"piece","id":36,"number":"SD-472"},{"type":"group","id":6,"name":"Opener, each side","kind":{"repeated":2},"members":[{"type":"group","id":7,"name":"Shim stack","kind":{"repeated":3},"members":[{"type":"piece","id":24,"number":"OP-520"}]},{"type":"group","id":8,"name":"Opener blade kit","kind":{"kit":"KT-510"},"members":[{"type":"piece","id":25,"number":"OP-510"},{"type":"piece","id":26,"number":"OP-512"},{"type":"piece","id":27,"number":"OP-514"},{"type":"piece","id":29,"number":"HW-0406"}]},{"type":"piece","id":28,"number":"HW-1220"}]},{"type":"group","id":9,"name":"Gauge wheel, each side","kind":{"repeated":2},"members":[{"type":"piece","id":30,"number":"WH-610"},{"type":"piece","id":31,"number":"WH-612"},{"type":"piece","id":32,"number":"WH-614"},{"type":"piece","id":33,"number":"WH-620"}]},{"type":"piece","id":37,"number":"WH-650"},{"type":"piece","id":38,"number":"WH-656"},{"type":"piece","id":39,"number":"WH-658"},{"type":"piece","id":40,"number":"WH-620"},{"type":"piece","id":41},{"type":"piece","id":42},{"type":"piece","id":43,"number":"WH-620"},{"type":"piece","id":44,"number":"HW-1220"},{"type":"piece","id":45,"number":"RC-710"},{"type":"piece","id":46},{"type":"piece","id":47,"number":"HW-1220"}]}],"callouts":{"places":["FR-100","FR-104","HW-5070","FR-210","HW-3010","FR-240","FR-220","FR-226","HW-1052","FR-300","SD-410","SD-450","SD-430","SD-434","KT-430","SD-436","SD-440","SD-432","SD-446","SD-476","SD-470","SD-472","OP-520","KT-510","OP-510","OP-512","OP-514","HW-0406","HW-1220","WH-610","WH-612","WH-614","WH-620","WH-650","WH-656","WH-658","RC-710"]}},"parts_csv":"Part number,Description,Quantity,Sold only in kit\nFR-100,Toolbar,1,No\nSD-434,Meter seal,6,Yes"}
