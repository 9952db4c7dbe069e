{"title":"Tomb of Paneferu (invented)","notes":{"spaces":[[0,{"name":"A","floor":{"length":7.00,"width":3.00},"note":"Entrance stair","direction":"down"}],[1,{"name":"B","floor":{"length":9.00,"width":3.50},"note":"Sloping corridor","direction":"down"}],[2,{"name":"C","floor":{"length":7.00,"width":16.00},"note":"Broad hall, with banquet scenes","direction":"down"}],[3,{"name":"D","floor":{"length":6.00,"width":5.00},"note":"Side room, “off the hall”","direction":"left"}],[4,{"name":"E","floor":{"length":6.00,"width":5.00},"note":"Side room, “its fellow”","direction":"right"}],[5,{"name":"F","floor":{"length":5.00,"width":3.00},"note":"Inner passage","direction":"down"}],[6,{"name":"G","floor":{"length":12.00,"width":12.00},"note":"Pillared hall","direction":"down"}],[7,{"name":"H","floor":{"length":5.00,"width":7.00},"note":"Store, walled off in mud brick","direction":"left"}],[8,{"name":"J","floor":{"length":5.00,"width":5.00},"note":"Second store, behind the brick wall","direction":"down"}],[9,{"name":"K","floor":{"length":4.00,"width":4.00},"note":"Embalmers’ cache","direction":"down"}],[10,{"name":"L","floor":{"length":6.00,"width":9.00},"note":"Offering room","direction":"right"}],[11,{"name":"M","floor":{"length":8.00,"width":10.00},"note":"Burial chamber","direction":"down"}],[12,{"name":"N","floor":{"length":7.00,"width":4.00},"note":"Canopic annex","direction":"right"}],[13,{"name":"P","floor":{"length":3.00,"width":2.50},"note":"Niche, “sealed up again by us”","direction":"down"}]],"doors":[{"from":0,"to":1},{"from":1,"to":2},{"from":2,"to":3},{"from":2,"to":4},{"from":2,"to":5},{"from":5,"to":6},{"from":6,"to":7},{"from":7,"to":8},{"from":8,"to":9},{"from":6,"to":10},{"from":6,"to":11},{"from":11,"to":12},{"from":11,"to":13},{"from":9,"to":11}]},"scan":{"spaces":[[0,{"name":"S1","floor":{"length":4.10,"width":1.76},"note":"Eleven rock-cut steps","direction":"down"}],[1,{"name":"S2","floor":{"length":5.18,"width":2.05},"note":"","direction":"down"}],[2,{"name":"S3","floor":{"length":4.02,"width":9.31},"note":"Traces of painted plaster","direction":"down"}],[3,{"name":"S4","floor":{"length":3.50,"width":2.88},"note":"","direction":"left"}],[4,{"name":"S5","floor":{"length":3.46,"width":2.92},"note":"Soot on the ceiling","direction":"right"}],[5,{"name":"S6","floor":{"length":2.95,"width":1.70},"note":"","direction":"down"}],[6,{"name":"S7","floor":{"length":6.90,"width":7.02},"note":"Four pillar bases","direction":"down"}],[7,{"name":"S10","floor":{"length":4.68,"width":5.75},"note":"Sarcophagus pit","direction":"down"}],[8,{"name":"S8","floor":{"length":3.52,"width":5.16},"note":"Breach in the far corner","direction":"right"}],[9,{"name":"S9","floor":{"length":2.92,"width":7.15},"note":"Line of brick stubs across the floor","direction":"left"}],[10,{"name":"S11","floor":{"length":4.01,"width":2.36},"note":"","direction":"right"}],[11,{"name":"S12","floor":{"length":2.30,"width":2.35},"note":"","direction":"down"}],[12,{"name":"S13","floor":{"length":3.10,"width":1.90},"note":"Found behind fallen plaster","direction":"right"}]],"doors":[{"from":0,"to":1},{"from":1,"to":2},{"from":1,"to":12},{"from":2,"to":3},{"from":2,"to":4},{"from":2,"to":5},{"from":5,"to":6},{"from":6,"to":8},{"from":6,"to":9},{"from":6,"to":7},{"from":9,"to":11},{"from":7,"to":10},{"from":8,"to":10}]},"finds":[[0,{"number":"1","description":"Funerary cone of the scribe Paneferu","room":0}],[1,{"number":"2","description":"Painted plaster, showing a harpist","room":2}],[2,{"number":"3","description":"Wooden headrest","room":3}],[3,{"number":"4","description":"Basket of dom fruit","room":3}],[4,{"number":"5","description":"Scribe’s palette with two reed pens","room":4}],[5,{"number":"6","description":"Limestone offering table","room":6}],[6,{"number":"7","description":"Six wine jars with clay seals","room":7}],[7,{"number":"8","description":"Box of faience shabtis","room":8}],[8,{"number":"9","description":"Bags of natron","room":9}],[9,{"number":"10","description":"Heart scarab in green jasper","room":11}],[10,{"number":"11","description":"Canopic jar lid","room":12}],[11,{"number":"12","description":"Magical brick with a djed amulet","room":13}]],"pins":{"partners":[[0,0]],"divided":[]},"ruled_out":[]}
