{"id":"0664769a2ee4f824ba4e796ce728bc08","name":"Spring\tGala","lanes":2,"alternates":2,"points":[9,7,6],"caps":{"events_per_swimmer":5,"entries_per_team":40}}
{"people":[{"id":"m0664769a2e1018a32e116ee80c346e51","name":"host","role":"host"},{"id":"m0664769a2e5a54bee9e8941c8648be19","name":"ref","role":"referee"},{"id":"m0664769a2e8e2ef203d793ba9b08729a","name":"otters","role":"coach","team":"0664769a2eecc881d07e30c1805bcb4a"}]}
{"swimmers":[{"id":"0664769a2f0050a330cda22c490b75fb","name":"Ann\nLee"},{"id":"0664769a2f0820862b826fcf2455315c","name":"Bo"},{"id":"0664769a2f0ff0231e23275552ccfdeb","name":"Cy"},{"id":"0664769a2f13d87be1db7ed2a0640c10","name":"Di"},{"id":"0664769a2f17c0cef8f7212ffd6fc8d8","name":"Ed"},{"id":"0664769a2f1ba8b56570092f9c882a1e","name":"Flo"},{"id":"0664769a2f1f9062d1ce108a72091044","name":"Gus"},{"id":"0664769a2f237896d9e4e53038ae8e71","name":"Hal"},{"id":"0664769a2f2760794d93683f6052ea16","name":"\u0001\u0001\u0001\u0001\u0001\u0001\u0001\u0001\u0001\u0001\u0001\u0001\u0001\u0001\u0001\u0001\u0001\u0001\u0001\u0001\u0001\u0001\u0001\u0001\u0001\u0001\u0001\u0001\u0001\u0001\u0001\u0001\u0001\u0001\u0001\u0001\u0001\u0001\u0001\u0001\u0001\u0001\u0001\u0001\u0001\u0001\u0001\u0001\u0001\u0001\u0001\u0001\u0001\u0001\u0001\u0001\u0001\u0001\u0001\u0001\u0001\u0001\u0001\u0001\u0001\u0001\u0001\u0001\u0001\u0001\u0001\u0001\u0001\u0001\u0001\u0001\u0001\u0001\u0001\u0001\u0001\u0001\u0001\u0001\u0001\u0001\u0001\u0001\u0001\u0001\u0001\u0001\u0001\u0001\u0001\u0001\u0001\u0001\u0001\u0001"},{"id":"0664769a2f2f305c430fa6cb22acdede","name":"\u0001\u0001\u0001\u0001\u0001\u0001\u0001\u0001\u0001\u0001\u0001\u0001\u0001\u0001\u0001\u0001\u0001\u0001\u0001\u0001\u0001\u0001\u0001\u0001\u0001\u0001\u0001\u0001\u0001\u0001\u0001\u0001\u0001\u0001\u0001\u0001\u0001\u0001\u0001\u0001\u0001\u0001\u0001\u0001\u0001\u0001\u0001\u0001\u0001\u0001\u0001\u0001\u0001\u0001\u0001\u0001\u0001\u0001\u0001\u0001\u0001\u0001\u0001\u0001\u0001\u0001\u0001\u0001\u0001\u0001\u0001\u0001\u0001\u0001\u0001\u0001\u0001\u0001\u0001\u0001\u0001\u0001\u0001\u0001\u0001\u0001\u0001\u0001\u0001\u0001\u0001\u0001\u0001\u0001\u0001\u0001\u0001\u0001\u0001\u0001"},{"id":"0664769a2f3318cf975765106c0e5076","name":"\u0001\u0001\u0001\u0001\u0001\u0001\u0001\u0001\u0001\u0001\u0001\u0001\u0001\u0001\u0001\u0001\u0001\u0001\u0001\u0001\u0001\u0001\u0001\u0001\u0001\u0001\u0001\u0001\u0001\u0001\u0001\u0001\u0001\u0001\u0001\u0001\u0001\u0001\u0001\u0001\u0001\u0001\u0001\u0001\u0001\u0001\u0001\u0001\u0001\u0001\u0001\u0001\u0001\u0001\u0001\u0001\u0001\u0001\u0001\u0001\u0001\u0001\u0001\u0001\u0001\u0001\u0001\u0001\u0001\u0001\u0001\u0001\u0001\u0001\u0001\u0001\u0001\u0001\u0001\u0001\u0001\u0001\u0001\u0001\u0001\u0001\u0001\u0001\u0001\u0001\u0001\u0001\u0001\u0001\u0001\u0001\u0001\u0001\u0001\u0001"},{"id":"0664769a2f3ed056c309e84e67ea48f8","name":"\u0001\u0001\u0001\u0001\u0001\u0001\u0001\u0001\u0001\u0001\u0001\u0001\u0001\u0001\u0001\u0001\u0001\u0001\u0001\u0001\u0001\u0001\u0001\u0001\u0001\u0001\u0001\u0001\u0001\u0001\u0001\u0001\u0001\u0001\u0001\u0001\u0001\u0001\u0001\u0001\u0001\u0001\u0001\u0001\u0001\u0001\u0001\u0001\u0001\u0001\u0001\u0001\u0001\u0001\u0001\u0001\u0001\u0001\u0001\u0001\u0001\u0001\u0001\u0001\u0001\u0001\u0001\u0001\u0001\u0001\u0001\u0001\u0001\u0001\u0001\u0001\u0001\u0001\u0001\u0001\u0001\u0001\u0001\u0001\u0001\u0001\u0001\u0001\u0001\u0001\u0001\u0001\u0001\u0001\u0001\u0001\u0001\u0001\u0001\u0001"}]}
{"squads":[{"id":"0664769a2f56407da17c6309de7a48ed","team":"0664769a2eecc881d07e30c1805bcb4a","name":"A\nB","legs":[],"best_time":null},{"id":"0664769a2f5e102e4a51f843fdd9d092","team":"0664769a2eecc881d07e30c1805bcb4a","name":"C","legs":[{"swimmer":"0664769a2f0050a330cda22c490b75fb","name":"Ann\nLee"},{"swimmer":"0664769a2f0820862b826fcf2455315c","name":"Bo"},{"swimmer":"0664769a2f0ff0231e23275552ccfdeb","name":"Cy"},{"swimmer":"0664769a2f13d87be1db7ed2a0640c10","name":"Di"}],"best_time":null},{"id":"0664769a2f65e023f715a6f2912b1829","team":"0664769a2eecc881d07e30c1805bcb4a","name":"D","legs":[{"swimmer":"0664769a2f17c0cef8f7212ffd6fc8d8","name":"Ed"},{"swimmer":"0664769a2f1ba8b56570092f9c882a1e","name":"Flo"},{"swimmer":"0664769a2f1f9062d1ce108a72091044","name":"Gus"},{"swimmer":"0664769a2f237896d9e4e53038ae8e71","name":"Hal"}],"best_time":null}]}
{"id":"0664769a2f42b8928f8d8b931d4bd342","name":"medley","format":"relay","points":[9,7,6],"stage":"final","races":[{"name":"final","swims":[{"heat":1,"lane":1,"squad":"0664769a2f65e023f715a6f2912b1829","name":"D","legs":[{"swimmer":"0664769a2f17c0cef8f7212ffd6fc8d8","name":"Ed"},{"swimmer":"0664769a2f1ba8b56570092f9c882a1e","name":"Flo"},{"swimmer":"0664769a2f1f9062d1ce108a72091044","name":"Gus"},{"swimmer":"0664769a2f237896d9e4e53038ae8e71","name":"Hal"}],"team":"0664769a2eecc881d07e30c1805bcb4a"},{"heat":2,"lane":1,"squad":"0664769a2f56407da17c6309de7a48ed","name":"A\nB","legs":[],"team":"0664769a2eecc881d07e30c1805bcb4a"},{"heat":2,"lane":2,"squad":"0664769a2f5e102e4a51f843fdd9d092","name":"C","legs":[{"swimmer":"0664769a2f0050a330cda22c490b75fb","name":"Ann\nLee"},{"swimmer":"0664769a2f0820862b826fcf2455315c","name":"Bo"},{"swimmer":"0664769a2f0ff0231e23275552ccfdeb","name":"Cy"},{"swimmer":"0664769a2f13d87be1db7ed2a0640c10","name":"Di"}],"team":"0664769a2eecc881d07e30c1805bcb4a","status":"finished","time":121.00}]}],"finalists":[],"tied":[],"alternates":[],"scratched":[]}
{"id":"0664769a2f46a0a176ecee1e4652a225","name":"free","format":"prelims_final","points":[9,7,6],"stage":"final","races":[{"name":"prelims","certified_by":"m0664769a2e5a54bee9e8941c8648be19","certified_at":"2027-01-07T08:26:55.993Z","swims":[{"heat":1,"lane":1,"swimmer":"0664769a2f0ff0231e23275552ccfdeb","name":"Cy","team":"0664769a2eecc881d07e30c1805bcb4a","status":"finished","time":31.00,"place":2},{"heat":2,"lane":1,"swimmer":"0664769a2f0820862b826fcf2455315c","name":"Bo","team":"0664769a2eecc881d07e30c1805bcb4a","status":"finished","time":30.00,"place":1},{"heat":2,"lane":2,"swimmer":"0664769a2f13d87be1db7ed2a0640c10","name":"Di","team":"0664769a2eecc881d07e30c1805bcb4a","status":"finished","time":32.00,"place":3}]},{"name":"final","swims":[{"heat":1,"lane":1,"swimmer":"0664769a2f0820862b826fcf2455315c","name":"Bo","team":"0664769a2eecc881d07e30c1805bcb4a","seed_time":30.00,"status":"finished","time":30.00},{"heat":1,"lane":2,"swimmer":"0664769a2f0ff0231e23275552ccfdeb","name":"Cy","team":"0664769a2eecc881d07e30c1805bcb4a","seed_time":31.00}]}],"finalists":[{"swimmer":"0664769a2f0820862b826fcf2455315c","name":"Bo","team":"0664769a2eecc881d07e30c1805bcb4a","time":30.00},{"swimmer":"0664769a2f0ff0231e23275552ccfdeb","name":"Cy","team":"0664769a2eecc881d07e30c1805bcb4a","time":31.00}],"tied":[],"alternates":[{"swimmer":"0664769a2f13d87be1db7ed2a0640c10","name":"Di","team":"0664769a2eecc881d07e30c1805bcb4a","time":32.00}],"scratched":[]}
{"id":"0664769a2f4a88ddc3ddbb3fe276fee0","name":"back","format":"prelims_final","points":[9,7,6],"stage":"final","races":[{"name":"prelims","certified_by":"m0664769a2e5a54bee9e8941c8648be19","certified_at":"2027-01-07T08:26:56.002Z","swims":[{"heat":1,"lane":1,"swimmer":"0664769a2f0ff0231e23275552ccfdeb","name":"Cy","team":"0664769a2eecc881d07e30c1805bcb4a","status":"finished","time":31.00,"place":2},{"heat":2,"lane":1,"swimmer":"0664769a2f0820862b826fcf2455315c","name":"Bo","team":"0664769a2eecc881d07e30c1805bcb4a","status":"finished","time":30.00,"place":1},{"heat":2,"lane":2,"swimmer":"0664769a2f13d87be1db7ed2a0640c10","name":"Di","team":"0664769a2eecc881d07e30c1805bcb4a","status":"finished","time":32.00,"place":3}]},{"name":"final","swims":[{"heat":1,"lane":1,"swimmer":"0664769a2f0820862b826fcf2455315c","name":"Bo","team":"0664769a2eecc881d07e30c1805bcb4a","seed_time":30.00},{"heat":1,"lane":2,"swimmer":"0664769a2f0ff0231e23275552ccfdeb","name":"Cy","team":"0664769a2eecc881d07e30c1805bcb4a","seed_time":31.00}]}],"finalists":[{"swimmer":"0664769a2f0820862b826fcf2455315c","name":"Bo","team":"0664769a2eecc881d07e30c1805bcb4a","time":30.00},{"swimmer":"0664769a2f0ff0231e23275552ccfdeb","name":"Cy","team":"0664769a2eecc881d07e30c1805bcb4a","time":31.00}],"tied":[],"alternates":[{"swimmer":"0664769a2f13d87be1db7ed2a0640c10","name":"Di","team":"0664769a2eecc881d07e30c1805bcb4a","time":32.00}],"scratched":[]}
