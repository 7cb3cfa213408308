{"pattern":"ladder","date":{"year":6,"week":5},"sap":{"total":14352,"rising":12558,"shoots":1108,"fruit":0,"reserve":686},"last_crop":{"pears":[{"id":40180,"sap":52},{"id":40120,"sap":52},{"id":40101,"sap":52},{"id":40188,"sap":52},{"id":40163,"sap":52},{"id":40132,"sap":52},{"id":40117,"sap":52},{"id":40109,"sap":52},{"id":40095,"sap":52},{"id":40137,"sap":52},{"id":40113,"sap":52},{"id":40104,"sap":52},{"id":40072,"sap":52},{"id":40203,"sap":52},{"id":40164,"sap":52},{"id":40142,"sap":52},{"id":40133,"sap":52},{"id":40118,"sap":52},{"id":40110,"sap":52},{"id":40103,"sap":52},{"id":40067,"sap":52},{"id":40177,"sap":52},{"id":40152,"sap":52},{"id":40140,"sap":52},{"id":40106,"sap":52},{"id":40079,"sap":52},{"id":40063,"sap":53},{"id":40042,"sap":54},{"id":40037,"sap":54},{"id":40183,"sap":58},{"id":40130,"sap":58},{"id":40122,"sap":59},{"id":40114,"sap":59},{"id":40107,"sap":59},{"id":40084,"sap":61},{"id":40068,"sap":61},{"id":40198,"sap":63},{"id":40186,"sap":63},{"id":40160,"sap":64},{"id":40154,"sap":66},{"id":40096,"sap":66},{"id":40069,"sap":66},{"id":40059,"sap":67},{"id":40048,"sap":67},{"id":40035,"sap":67},{"id":40172,"sap":67},{"id":40161,"sap":67},{"id":40123,"sap":68},{"id":40115,"sap":70},{"id":40100,"sap":70},{"id":40064,"sap":70},{"id":40052,"sap":70},{"id":40039,"sap":70},{"id":40022,"sap":79}],"shriveled":0},"pears_picked":123,"next_id":40298,"joints":[{"id":40000,"heading":0,"threshold":153,"is_hard":true,"spur":"bare","wire":0,"ahead":"joint","side":"closed"},{"id":40001,"heading":0,"threshold":198,"is_hard":true,"spur":"bare","wire":0,"ahead":"joint","side":"closed"},{"id":40002,"heading":0,"threshold":181,"is_hard":true,"spur":"bare","wire":0,"ahead":"joint","side":"closed"},{"id":40003,"heading":0,"threshold":207,"is_hard":true,"spur":"bare","wire":0,"ahead":"joint","side":"closed"},{"id":40004,"heading":0,"threshold":180,"is_hard":true,"spur":"bare","wire":0,"ahead":"joint","side":"closed"},{"id":40005,"heading":0,"threshold":171,"is_hard":true,"spur":"bare","wire":0,"ahead":"joint","side":"joint"},{"id":40006,"heading":0,"threshold":205,"is_hard":true,"spur":"bare","wire":0,"ahead":"joint","side":"joint"},{"id":40007,"heading":0,"threshold":174,"is_hard":true,"spur":"bare","wire":0,"ahead":"closed","side":"joint"},{"id":40011,"heading":-4,"threshold":176,"is_hard":true,"spur":"bare","wire":0,"ahead":"joint","side":"closed"},{"id":40015,"heading":-2,"threshold":208,"is_hard":true,"spur":"bare","wire":0,"ahead":"joint","side":"closed"},{"id":40019,"heading":-1,"threshold":180,"is_hard":true,"spur":"bare","wire":0,"ahead":"joint","side":"closed"},{"id":40020,"heading":0,"threshold":202,"is_hard":true,"spur":"bare","wire":0,"ahead":"joint","side":"joint"},{"id":40024,"heading":3,"threshold":164,"is_hard":true,"spur":"bare","wire":0,"ahead":"joint","side":"joint"},{"id":40027,"heading":7,"threshold":161,"is_hard":true,"spur":"bare","wire":0,"ahead":"closed","side":"joint"},{"id":40032,"heading":-2,"threshold":385,"is_hard":true,"spur":"bare","wire":0,"ahead":"joint","side":"closed"},{"id":40036,"heading":-3,"threshold":160,"is_hard":true,"spur":"bare","wire":0,"ahead":"joint","side":"closed"},{"id":40040,"heading":6,"threshold":559,"is_hard":true,"spur":"bare","wire":0,"ahead":"joint","side":"closed"},{"id":40044,"heading":0,"threshold":188,"is_hard":true,"spur":"bare","wire":0,"ahead":"joint","side":"closed"},{"id":40045,"heading":-2,"threshold":161,"is_hard":true,"spur":"bare","wire":0,"ahead":"joint","side":"joint"},{"id":40049,"heading":1,"threshold":172,"is_hard":true,"spur":"bare","wire":0,"ahead":"joint","side":"joint"},{"id":40051,"heading":2,"threshold":170,"is_hard":true,"spur":"bare","wire":0,"ahead":"closed","side":"joint"},{"id":40062,"heading":-7,"threshold":193,"is_hard":true,"spur":"bare","wire":0,"ahead":"joint","side":"closed"},{"id":40065,"heading":5,"threshold":163,"is_hard":true,"spur":"bare","wire":0,"ahead":"joint","side":"closed"},{"id":40070,"heading":3,"threshold":179,"is_hard":true,"spur":"bare","wire":0,"ahead":"joint","side":"joint"},{"id":40075,"heading":-8,"threshold":187,"is_hard":true,"spur":"bare","wire":0,"ahead":"joint","side":"joint"},{"id":40078,"heading":2,"threshold":191,"is_hard":true,"spur":"bare","wire":0,"ahead":"closed","side":"joint"},{"id":40086,"heading":-5,"threshold":150,"is_hard":true,"spur":"bare","wire":0,"ahead":"joint","side":"closed"},{"id":40093,"heading":7,"threshold":179,"is_hard":true,"spur":"bare","wire":0,"ahead":"joint","side":"closed"},{"id":40098,"heading":0,"threshold":595,"is_hard":true,"spur":"bare","wire":0,"ahead":{"tip":28},"side":"closed"},{"id":40087,"heading":76,"threshold":200,"is_hard":true,"spur":"bare","wire":7,"ahead":"joint","side":"closed"},{"id":40094,"heading":99,"threshold":199,"is_hard":true,"spur":"flower","wire":7,"ahead":"joint","side":"closed"},{"id":40101,"heading":86,"threshold":165,"is_hard":true,"spur":"flower","wire":7,"ahead":"joint","side":"closed"},{"id":40111,"heading":90,"threshold":207,"is_hard":true,"spur":"bare","wire":7,"ahead":"joint","side":"closed"},{"id":40120,"heading":93,"threshold":208,"is_hard":true,"spur":"flower","wire":7,"ahead":"joint","side":"closed"},{"id":40128,"heading":87,"threshold":196,"is_hard":true,"spur":"bare","wire":7,"ahead":"joint","side":"closed"},{"id":40136,"heading":91,"threshold":193,"is_hard":true,"spur":"bare","wire":7,"ahead":"joint","side":"closed"},{"id":40144,"heading":95,"threshold":152,"is_hard":true,"spur":"bare","wire":7,"ahead":"joint","side":"closed"},{"id":40156,"heading":95,"threshold":156,"is_hard":true,"spur":"bare","wire":7,"ahead":"joint","side":"closed"},{"id":40165,"heading":84,"threshold":150,"is_hard":true,"spur":"bare","wire":7,"ahead":"joint","side":"closed"},{"id":40180,"heading":91,"threshold":182,"is_hard":true,"spur":"flower","wire":7,"ahead":"joint","side":"closed"},{"id":40192,"heading":95,"threshold":207,"is_hard":true,"spur":"bare","wire":7,"ahead":"joint","side":"closed"},{"id":40201,"heading":83,"threshold":200,"is_hard":true,"spur":"bare","wire":7,"ahead":"joint","side":"closed"},{"id":40211,"heading":96,"threshold":168,"is_hard":true,"spur":"bare","wire":7,"ahead":"joint","side":"closed"},{"id":40228,"heading":88,"threshold":601,"is_hard":true,"spur":"bare","wire":7,"ahead":"joint","side":"joint"},{"id":40238,"heading":92,"threshold":184,"is_hard":true,"spur":"flower","wire":7,"ahead":"joint","side":"closed"},{"id":40259,"heading":83,"threshold":152,"is_hard":true,"spur":"flower","wire":7,"ahead":"joint","side":"closed"},{"id":40270,"heading":87,"threshold":153,"is_hard":true,"spur":"flower","wire":7,"ahead":"joint","side":"closed"},{"id":40285,"heading":97,"threshold":166,"is_hard":true,"spur":"bare","wire":7,"ahead":"joint","side":"closed"},{"id":40290,"heading":82,"threshold":311,"is_hard":false,"spur":"bare","ahead":{"tip":48},"side":"closed"},{"id":40291,"heading":28,"threshold":346,"is_hard":false,"spur":"bare","ahead":{"tip":79},"side":"closed"},{"id":40088,"heading":-66,"threshold":170,"is_hard":true,"spur":"bare","wire":8,"ahead":"joint","side":"closed"},{"id":40095,"heading":-74,"threshold":520,"is_hard":true,"spur":"flower","wire":8,"ahead":"joint","side":"closed"},{"id":40102,"heading":-79,"threshold":181,"is_hard":true,"spur":"bare","wire":8,"ahead":"joint","side":"closed"},{"id":40109,"heading":-80,"threshold":493,"is_hard":true,"spur":"flower","wire":8,"ahead":"joint","side":"closed"},{"id":40117,"heading":-94,"threshold":171,"is_hard":true,"spur":"flower","wire":8,"ahead":"joint","side":"closed"},{"id":40124,"heading":-90,"threshold":538,"is_hard":true,"spur":"bare","wire":8,"ahead":"joint","side":"joint"},{"id":40132,"heading":-91,"threshold":179,"is_hard":true,"spur":"flower","wire":8,"ahead":"joint","side":"closed"},{"id":40141,"heading":-90,"threshold":155,"is_hard":true,"spur":"bare","wire":8,"ahead":"joint","side":"closed"},{"id":40150,"heading":-86,"threshold":204,"is_hard":true,"spur":"bare","wire":8,"ahead":"joint","side":"closed"},{"id":40163,"heading":-93,"threshold":204,"is_hard":true,"spur":"flower","wire":8,"ahead":"joint","side":"closed"},{"id":40175,"heading":-90,"threshold":153,"is_hard":true,"spur":"flower","wire":8,"ahead":"joint","side":"closed"},{"id":40188,"heading":-88,"threshold":198,"is_hard":true,"spur":"flower","wire":8,"ahead":"joint","side":"closed"},{"id":40202,"heading":-84,"threshold":151,"is_hard":true,"spur":"flower","wire":8,"ahead":"joint","side":"closed"},{"id":40212,"heading":-90,"threshold":171,"is_hard":true,"spur":"flower","wire":8,"ahead":"joint","side":"closed"},{"id":40220,"heading":-96,"threshold":163,"is_hard":true,"spur":"bare","wire":8,"ahead":"joint","side":"closed"},{"id":40236,"heading":-91,"threshold":204,"is_hard":true,"spur":"flower","wire":8,"ahead":"joint","side":"closed"},{"id":40256,"heading":-90,"threshold":189,"is_hard":true,"spur":"bare","wire":8,"ahead":"joint","side":"closed"},{"id":40271,"heading":-94,"threshold":206,"is_hard":true,"spur":"bare","wire":8,"ahead":"joint","side":"closed"},{"id":40286,"heading":-87,"threshold":541,"is_hard":true,"spur":"flower","wire":8,"ahead":"joint","side":"closed"},{"id":40292,"heading":-68,"threshold":329,"is_hard":false,"spur":"bare","ahead":{"tip":54},"side":"closed"},{"id":40293,"heading":-38,"threshold":318,"is_hard":false,"spur":"bare","ahead":{"tip":75},"side":"closed"},{"id":40060,"heading":-84,"threshold":346,"is_hard":true,"spur":"bare","wire":6,"ahead":"joint","side":"closed"},{"id":40066,"heading":-123,"threshold":154,"is_hard":true,"spur":"bare","wire":6,"ahead":"joint","side":"closed"},{"id":40072,"heading":-101,"threshold":155,"is_hard":true,"spur":"flower","wire":6,"ahead":"joint","side":"closed"},{"id":40082,"heading":-106,"threshold":170,"is_hard":true,"spur":"bare","wire":6,"ahead":"joint","side":"closed"},{"id":40091,"heading":-97,"threshold":182,"is_hard":true,"spur":"bare","wire":6,"ahead":"joint","side":"closed"},{"id":40104,"heading":-94,"threshold":175,"is_hard":true,"spur":"flower","wire":6,"ahead":"joint","side":"closed"},{"id":40113,"heading":-89,"threshold":170,"is_hard":true,"spur":"flower","wire":6,"ahead":"joint","side":"closed"},{"id":40121,"heading":-84,"threshold":181,"is_hard":true,"spur":"flower","wire":6,"ahead":"joint","side":"closed"},{"id":40129,"heading":-92,"threshold":158,"is_hard":true,"spur":"flower","wire":6,"ahead":"joint","side":"closed"},{"id":40137,"heading":-86,"threshold":182,"is_hard":true,"spur":"flower","wire":6,"ahead":"joint","side":"closed"},{"id":40145,"heading":-86,"threshold":201,"is_hard":true,"spur":"bare","wire":6,"ahead":"joint","side":"closed"},{"id":40157,"heading":-88,"threshold":180,"is_hard":true,"spur":"bare","wire":6,"ahead":"joint","side":"closed"},{"id":40166,"heading":-99,"threshold":161,"is_hard":true,"spur":"flower","wire":6,"ahead":"joint","side":"closed"},{"id":40181,"heading":-87,"threshold":169,"is_hard":true,"spur":"bare","wire":6,"ahead":"joint","side":"closed"},{"id":40194,"heading":-91,"threshold":199,"is_hard":true,"spur":"flower","wire":6,"ahead":"joint","side":"closed"},{"id":40205,"heading":-91,"threshold":153,"is_hard":true,"spur":"bare","wire":6,"ahead":"joint","side":"closed"},{"id":40218,"heading":-94,"threshold":158,"is_hard":true,"spur":"flower","wire":6,"ahead":"joint","side":"closed"},{"id":40229,"heading":-87,"threshold":204,"is_hard":true,"spur":"bare","wire":6,"ahead":"joint","side":"closed"},{"id":40246,"heading":-86,"threshold":202,"is_hard":true,"spur":"flower","wire":6,"ahead":"joint","side":"closed"},{"id":40262,"heading":-95,"threshold":188,"is_hard":true,"spur":"flower","wire":6,"ahead":"joint","side":"closed"},{"id":40277,"heading":-89,"threshold":184,"is_hard":true,"spur":"flower","wire":6,"ahead":"joint","side":"closed"},{"id":40287,"heading":-85,"threshold":397,"is_hard":true,"spur":"flower","wire":6,"ahead":"joint","side":"closed"},{"id":40297,"heading":-72,"threshold":357,"is_hard":false,"spur":"bare","ahead":{"tip":11},"side":"closed"},{"id":40061,"heading":83,"threshold":162,"is_hard":true,"spur":"bare","wire":5,"ahead":"joint","side":"closed"},{"id":40067,"heading":89,"threshold":529,"is_hard":true,"spur":"flower","wire":5,"ahead":"joint","side":"joint"},{"id":40073,"heading":99,"threshold":193,"is_hard":true,"spur":"bare","wire":5,"ahead":"joint","side":"closed"},{"id":40083,"heading":87,"threshold":198,"is_hard":true,"spur":"bare","wire":5,"ahead":"joint","side":"closed"},{"id":40092,"heading":94,"threshold":190,"is_hard":true,"spur":"bare","wire":5,"ahead":"joint","side":"closed"},{"id":40103,"heading":89,"threshold":208,"is_hard":true,"spur":"flower","wire":5,"ahead":"joint","side":"closed"},{"id":40110,"heading":94,"threshold":175,"is_hard":true,"spur":"flower","wire":5,"ahead":"joint","side":"closed"},{"id":40118,"heading":86,"threshold":152,"is_hard":true,"spur":"flower","wire":5,"ahead":"joint","side":"closed"},{"id":40125,"heading":91,"threshold":168,"is_hard":true,"spur":"bare","wire":5,"ahead":"joint","side":"closed"},{"id":40133,"heading":90,"threshold":195,"is_hard":true,"spur":"flower","wire":5,"ahead":"joint","side":"closed"},{"id":40142,"heading":91,"threshold":364,"is_hard":true,"spur":"flower","wire":5,"ahead":"joint","side":"closed"},{"id":40151,"heading":87,"threshold":175,"is_hard":true,"spur":"bare","wire":5,"ahead":"joint","side":"closed"},{"id":40164,"heading":90,"threshold":448,"is_hard":true,"spur":"flower","wire":5,"ahead":"joint","side":"closed"},{"id":40176,"heading":88,"threshold":197,"is_hard":true,"spur":"bare","wire":5,"ahead":"joint","side":"closed"},{"id":40189,"heading":90,"threshold":174,"is_hard":true,"spur":"bare","wire":5,"ahead":"joint","side":"closed"},{"id":40203,"heading":92,"threshold":538,"is_hard":true,"spur":"flower","wire":5,"ahead":"joint","side":"joint"},{"id":40209,"heading":89,"threshold":184,"is_hard":true,"spur":"bare","wire":5,"ahead":"joint","side":"closed"},{"id":40222,"heading":94,"threshold":152,"is_hard":true,"spur":"flower","wire":5,"ahead":"joint","side":"closed"},{"id":40239,"heading":84,"threshold":160,"is_hard":true,"spur":"flower","wire":5,"ahead":"joint","side":"closed"},{"id":40258,"heading":95,"threshold":151,"is_hard":true,"spur":"bare","wire":5,"ahead":"joint","side":"closed"},{"id":40273,"heading":85,"threshold":209,"is_hard":true,"spur":"bare","wire":5,"ahead":"joint","side":"closed"},{"id":40281,"heading":89,"threshold":178,"is_hard":true,"spur":"bare","wire":5,"ahead":"joint","side":"closed"},{"id":40294,"heading":76,"threshold":331,"is_hard":false,"spur":"bare","ahead":{"tip":64},"side":"closed"},{"id":40295,"heading":26,"threshold":324,"is_hard":false,"spur":"bare","ahead":{"tip":80},"side":"closed"},{"id":40296,"heading":33,"threshold":328,"is_hard":false,"spur":"bare","ahead":{"tip":77},"side":"closed"},{"id":40033,"heading":81,"threshold":208,"is_hard":true,"spur":"bare","wire":3,"ahead":"joint","side":"closed"},{"id":40037,"heading":93,"threshold":193,"is_hard":true,"spur":"flower","wire":3,"ahead":"joint","side":"closed"},{"id":40042,"heading":92,"threshold":163,"is_hard":true,"spur":"flower","wire":3,"ahead":"joint","side":"closed"},{"id":40050,"heading":89,"threshold":161,"is_hard":true,"spur":"bare","wire":3,"ahead":"joint","side":"closed"},{"id":40056,"heading":92,"threshold":151,"is_hard":true,"spur":"bare","wire":3,"ahead":"joint","side":"closed"},{"id":40063,"heading":87,"threshold":204,"is_hard":true,"spur":"flower","wire":3,"ahead":"joint","side":"closed"},{"id":40071,"heading":88,"threshold":163,"is_hard":true,"spur":"bare","wire":3,"ahead":"joint","side":"closed"},{"id":40079,"heading":99,"threshold":179,"is_hard":true,"spur":"flower","wire":3,"ahead":"joint","side":"closed"},{"id":40089,"heading":91,"threshold":187,"is_hard":true,"spur":"bare","wire":3,"ahead":"joint","side":"closed"},{"id":40099,"heading":84,"threshold":199,"is_hard":true,"spur":"bare","wire":3,"ahead":"joint","side":"closed"},{"id":40106,"heading":97,"threshold":400,"is_hard":true,"spur":"flower","wire":3,"ahead":"joint","side":"closed"},{"id":40116,"heading":92,"threshold":174,"is_hard":true,"spur":"flower","wire":3,"ahead":"joint","side":"closed"},{"id":40126,"heading":86,"threshold":175,"is_hard":true,"spur":"bare","wire":3,"ahead":"joint","side":"closed"},{"id":40134,"heading":86,"threshold":156,"is_hard":true,"spur":"bare","wire":3,"ahead":"joint","side":"closed"},{"id":40140,"heading":94,"threshold":201,"is_hard":true,"spur":"flower","wire":3,"ahead":"joint","side":"closed"},{"id":40152,"heading":84,"threshold":184,"is_hard":true,"spur":"flower","wire":3,"ahead":"joint","side":"closed"},{"id":40167,"heading":90,"threshold":203,"is_hard":true,"spur":"bare","wire":3,"ahead":"joint","side":"closed"},{"id":40177,"heading":95,"threshold":159,"is_hard":true,"spur":"flower","wire":3,"ahead":"joint","side":"closed"},{"id":40190,"heading":87,"threshold":199,"is_hard":true,"spur":"flower","wire":3,"ahead":"joint","side":"closed"},{"id":40200,"heading":87,"threshold":186,"is_hard":true,"spur":"bare","wire":3,"ahead":"joint","side":"closed"},{"id":40210,"heading":97,"threshold":156,"is_hard":true,"spur":"bare","wire":3,"ahead":"joint","side":"closed"},{"id":40223,"heading":90,"threshold":186,"is_hard":true,"spur":"bare","wire":3,"ahead":"joint","side":"closed"},{"id":40237,"heading":92,"threshold":154,"is_hard":true,"spur":"flower","wire":3,"ahead":"joint","side":"closed"},{"id":40253,"heading":89,"threshold":194,"is_hard":true,"spur":"flower","wire":3,"ahead":"joint","side":"closed"},{"id":40267,"heading":84,"threshold":187,"is_hard":true,"spur":"bare","wire":3,"ahead":{"tip":15},"side":"closed"},{"id":40034,"heading":-60,"threshold":151,"is_hard":true,"spur":"bare","wire":4,"ahead":"joint","side":"closed"},{"id":40038,"heading":-75,"threshold":169,"is_hard":true,"spur":"bare","wire":4,"ahead":"joint","side":"closed"},{"id":40043,"heading":-84,"threshold":175,"is_hard":true,"spur":"flower","wire":4,"ahead":"joint","side":"closed"},{"id":40047,"heading":-86,"threshold":173,"is_hard":true,"spur":"bare","wire":4,"ahead":"joint","side":"closed"},{"id":40053,"heading":-86,"threshold":207,"is_hard":true,"spur":"bare","wire":4,"ahead":"joint","side":"closed"},{"id":40058,"heading":-86,"threshold":173,"is_hard":true,"spur":"bare","wire":4,"ahead":"joint","side":"closed"},{"id":40068,"heading":-91,"threshold":208,"is_hard":true,"spur":"flower","wire":4,"ahead":"joint","side":"closed"},{"id":40076,"heading":-97,"threshold":202,"is_hard":true,"spur":"flower","wire":4,"ahead":"joint","side":"closed"},{"id":40084,"heading":-93,"threshold":209,"is_hard":true,"spur":"flower","wire":4,"ahead":"joint","side":"closed"},{"id":40097,"heading":-85,"threshold":159,"is_hard":true,"spur":"bare","wire":4,"ahead":"joint","side":"closed"},{"id":40107,"heading":-88,"threshold":188,"is_hard":true,"spur":"flower","wire":4,"ahead":"joint","side":"closed"},{"id":40114,"heading":-89,"threshold":188,"is_hard":true,"spur":"flower","wire":4,"ahead":"joint","side":"closed"},{"id":40122,"heading":-88,"threshold":170,"is_hard":true,"spur":"flower","wire":4,"ahead":"joint","side":"closed"},{"id":40130,"heading":-93,"threshold":162,"is_hard":true,"spur":"flower","wire":4,"ahead":"joint","side":"closed"},{"id":40138,"heading":-91,"threshold":197,"is_hard":true,"spur":"bare","wire":4,"ahead":"joint","side":"closed"},{"id":40148,"heading":-87,"threshold":154,"is_hard":true,"spur":"bare","wire":4,"ahead":"joint","side":"closed"},{"id":40159,"heading":-95,"threshold":167,"is_hard":true,"spur":"bare","wire":4,"ahead":"joint","side":"closed"},{"id":40171,"heading":-91,"threshold":192,"is_hard":true,"spur":"bare","wire":4,"ahead":"joint","side":"closed"},{"id":40183,"heading":-92,"threshold":209,"is_hard":true,"spur":"flower","wire":4,"ahead":"joint","side":"closed"},{"id":40197,"heading":-90,"threshold":197,"is_hard":true,"spur":"flower","wire":4,"ahead":"joint","side":"closed"},{"id":40207,"heading":-82,"threshold":188,"is_hard":true,"spur":"bare","wire":4,"ahead":"joint","side":"closed"},{"id":40219,"heading":-93,"threshold":198,"is_hard":true,"spur":"bare","wire":4,"ahead":"joint","side":"closed"},{"id":40232,"heading":-91,"threshold":185,"is_hard":true,"spur":"bare","wire":4,"ahead":"joint","side":"closed"},{"id":40245,"heading":-89,"threshold":175,"is_hard":true,"spur":"flower","wire":4,"ahead":"joint","side":"closed"},{"id":40261,"heading":-85,"threshold":191,"is_hard":true,"spur":"flower","wire":4,"ahead":{"tip":0},"side":"closed"},{"id":40012,"heading":-80,"threshold":412,"is_hard":true,"spur":"bare","wire":2,"ahead":"joint","side":"closed"},{"id":40016,"heading":-98,"threshold":194,"is_hard":true,"spur":"bare","wire":2,"ahead":"joint","side":"closed"},{"id":40021,"heading":-94,"threshold":207,"is_hard":true,"spur":"flower","wire":2,"ahead":"joint","side":"closed"},{"id":40028,"heading":-91,"threshold":194,"is_hard":true,"spur":"flower","wire":2,"ahead":"joint","side":"closed"},{"id":40035,"heading":-83,"threshold":156,"is_hard":true,"spur":"flower","wire":2,"ahead":"joint","side":"closed"},{"id":40041,"heading":-93,"threshold":184,"is_hard":true,"spur":"bare","wire":2,"ahead":"joint","side":"closed"},{"id":40048,"heading":-94,"threshold":187,"is_hard":true,"spur":"flower","wire":2,"ahead":"joint","side":"closed"},{"id":40054,"heading":-84,"threshold":364,"is_hard":true,"spur":"bare","wire":2,"ahead":"joint","side":"closed"},{"id":40059,"heading":-90,"threshold":202,"is_hard":true,"spur":"flower","wire":2,"ahead":"joint","side":"closed"},{"id":40069,"heading":-97,"threshold":158,"is_hard":true,"spur":"flower","wire":2,"ahead":"joint","side":"closed"},{"id":40077,"heading":-92,"threshold":167,"is_hard":true,"spur":"bare","wire":2,"ahead":"joint","side":"closed"},{"id":40085,"heading":-86,"threshold":161,"is_hard":true,"spur":"bare","wire":2,"ahead":"joint","side":"closed"},{"id":40096,"heading":-93,"threshold":157,"is_hard":true,"spur":"flower","wire":2,"ahead":"joint","side":"closed"},{"id":40105,"heading":-89,"threshold":203,"is_hard":true,"spur":"flower","wire":2,"ahead":"joint","side":"closed"},{"id":40112,"heading":-87,"threshold":202,"is_hard":true,"spur":"bare","wire":2,"ahead":"joint","side":"closed"},{"id":40119,"heading":-89,"threshold":166,"is_hard":true,"spur":"flower","wire":2,"ahead":"joint","side":"closed"},{"id":40127,"heading":-90,"threshold":196,"is_hard":true,"spur":"bare","wire":2,"ahead":"joint","side":"closed"},{"id":40135,"heading":-86,"threshold":155,"is_hard":true,"spur":"bare","wire":2,"ahead":"joint","side":"closed"},{"id":40143,"heading":-97,"threshold":177,"is_hard":true,"spur":"bare","wire":2,"ahead":"joint","side":"closed"},{"id":40154,"heading":-88,"threshold":152,"is_hard":true,"spur":"flower","wire":2,"ahead":"joint","side":"closed"},{"id":40160,"heading":-85,"threshold":154,"is_hard":true,"spur":"flower","wire":2,"ahead":"joint","side":"closed"},{"id":40173,"heading":-90,"threshold":199,"is_hard":true,"spur":"bare","wire":2,"ahead":"joint","side":"closed"},{"id":40186,"heading":-95,"threshold":151,"is_hard":true,"spur":"flower","wire":2,"ahead":"joint","side":"closed"},{"id":40198,"heading":-85,"threshold":178,"is_hard":true,"spur":"flower","wire":2,"ahead":"joint","side":"closed"},{"id":40208,"heading":-94,"threshold":179,"is_hard":true,"spur":"bare","wire":2,"ahead":{"tip":16},"side":"closed"},{"id":40013,"heading":57,"threshold":201,"is_hard":true,"spur":"flower","wire":1,"ahead":"joint","side":"closed"},{"id":40017,"heading":81,"threshold":197,"is_hard":true,"spur":"bare","wire":1,"ahead":"joint","side":"closed"},{"id":40022,"heading":79,"threshold":186,"is_hard":true,"spur":"flower","wire":1,"ahead":"joint","side":"closed"},{"id":40026,"heading":87,"threshold":150,"is_hard":true,"spur":"flower","wire":1,"ahead":"joint","side":"closed"},{"id":40031,"heading":86,"threshold":191,"is_hard":true,"spur":"bare","wire":1,"ahead":"joint","side":"closed"},{"id":40039,"heading":92,"threshold":200,"is_hard":true,"spur":"flower","wire":1,"ahead":"joint","side":"closed"},{"id":40046,"heading":86,"threshold":151,"is_hard":true,"spur":"bare","wire":1,"ahead":"joint","side":"closed"},{"id":40052,"heading":89,"threshold":156,"is_hard":true,"spur":"flower","wire":1,"ahead":"joint","side":"closed"},{"id":40057,"heading":95,"threshold":165,"is_hard":true,"spur":"bare","wire":1,"ahead":"joint","side":"closed"},{"id":40064,"heading":87,"threshold":361,"is_hard":true,"spur":"flower","wire":1,"ahead":"joint","side":"closed"},{"id":40074,"heading":91,"threshold":156,"is_hard":true,"spur":"bare","wire":1,"ahead":"joint","side":"closed"},{"id":40080,"heading":88,"threshold":185,"is_hard":true,"spur":"bare","wire":1,"ahead":"joint","side":"closed"},{"id":40090,"heading":93,"threshold":196,"is_hard":true,"spur":"bare","wire":1,"ahead":"joint","side":"closed"},{"id":40100,"heading":89,"threshold":193,"is_hard":true,"spur":"flower","wire":1,"ahead":"joint","side":"closed"},{"id":40108,"heading":89,"threshold":159,"is_hard":true,"spur":"bare","wire":1,"ahead":"joint","side":"closed"},{"id":40115,"heading":91,"threshold":168,"is_hard":true,"spur":"flower","wire":1,"ahead":"joint","side":"closed"},{"id":40123,"heading":88,"threshold":180,"is_hard":true,"spur":"flower","wire":1,"ahead":"joint","side":"closed"},{"id":40131,"heading":88,"threshold":193,"is_hard":true,"spur":"bare","wire":1,"ahead":"joint","side":"closed"},{"id":40139,"heading":97,"threshold":156,"is_hard":true,"spur":"bare","wire":1,"ahead":"joint","side":"closed"},{"id":40149,"heading":88,"threshold":168,"is_hard":true,"spur":"bare","wire":1,"ahead":"joint","side":"closed"},{"id":40161,"heading":87,"threshold":192,"is_hard":true,"spur":"flower","wire":1,"ahead":"joint","side":"closed"},{"id":40172,"heading":88,"threshold":201,"is_hard":true,"spur":"flower","wire":1,"ahead":"joint","side":"closed"},{"id":40185,"heading":92,"threshold":183,"is_hard":true,"spur":"bare","wire":1,"ahead":"joint","side":"closed"},{"id":40196,"heading":96,"threshold":198,"is_hard":true,"spur":"bare","wire":1,"ahead":"joint","side":"closed"},{"id":40206,"heading":92,"threshold":178,"is_hard":true,"spur":"bare","wire":1,"ahead":{"tip":11},"side":"closed"}]}