/requests {"requests":[{"id":"06648a5983c018286066940a6f5afab9","status":"lapsed","revision":1,"change":{"kind":"batch","changes":[{"kind":"swap","car":"B","other":"C"}]},"submitted":{"by":"sam","at":"2027-01-08T08:00:30.335Z","comment":""},"moves":[{"car":"B","from":2,"to":3},{"car":"C","from":3,"to":2}],"asks":[{"party":"seats","touches_frozen":true,"worsened":[]}],"waiting_for":[],"lapsed_because":"already_made"},{"id":"06648a5983c400c74aea5f7ba6755e5f","status":"applied","revision":1,"change":{"kind":"swap","car":"C","other":"B"},"submitted":{"by":"sam","at":"2027-01-08T08:00:30.336Z","comment":""},"moves":[{"car":"C","from":3,"to":2},{"car":"B","from":2,"to":3}],"asks":[{"party":"seats","touches_frozen":true,"worsened":[],"decision":"consent","answered":{"by":"sid","at":"2027-01-08T08:00:30.336Z","comment":""}}],"waiting_for":[],"version":1},{"id":"06648a5983f2e0a694dc1504f0bceacf","status":"applied","revision":1,"change":{"kind":"pull","car":"H"},"submitted":{"by":"sam","at":"2027-01-08T08:00:30.348Z","comment":""},"moves":[{"car":"H","from":8,"to":null}],"asks":[],"waiting_for":[],"version":2},{"id":"06648a5983f6c831c80e1649af6c1119","status":"applied","revision":1,"change":{"kind":"reinstate","car":"H","to":4},"submitted":{"by":"sam","at":"2027-01-08T08:00:30.349Z","comment":""},"moves":[{"car":"H","from":null,"to":4}],"asks":[{"party":"dash","touches_frozen":true,"worsened":[],"decision":"consent","answered":{"by":"dee","at":"2027-01-08T08:00:30.350Z","comment":""}}],"waiting_for":[],"version":3},{"id":"06648a5983fe9890e7abac4e81e9776a","status":"open","revision":1,"change":{"kind":"pull","car":"C"},"submitted":{"by":"sam","at":"2027-01-08T08:00:30.351Z","comment":""},"moves":[{"car":"C","from":2,"to":null}],"asks":[{"party":"dash","touches_frozen":true,"worsened":[]},{"party":"seats","touches_frozen":true,"worsened":[],"decision":"consent","answered":{"by":"sid","at":"2027-01-08T08:00:30.351Z","comment":""}}],"waiting_for":["dash"]}],"next":null}
/parties {"parties":[{"name":"dash","kind":"supplier","frozen_cars":5,"frozen_through":6,"limits":[]},{"name":"roof","kind":"station","frozen_cars":0,"frozen_through":null,"limits":[{"option":"sunroof","at_most":1,"in_any":2}]},{"name":"seats","kind":"supplier","frozen_cars":3,"frozen_through":3,"limits":[]}]}
/sequence {"version":3,"on_line":0,"cars":[{"position":1,"car":"A","options":["sunroof"]},{"position":2,"car":"C","options":[]},{"position":3,"car":"B","options":[]},{"position":4,"car":"H","options":[]},{"position":5,"car":"D","options":["sunroof"]},{"position":6,"car":"E","options":[]},{"position":7,"car":"F","options":[]},{"position":8,"car":"G","options":["sunroof"]}],"next":null,"on_hold":[]}
/cars/C {"car":"C","options":[],"status":"upcoming","position":2,"open_requests":["06648a5983fe9890e7abac4e81e9776a"],"pulled_by":null}
/parties/seats/notices {"notices":[{"version":1,"request":"06648a5983c400c74aea5f7ba6755e5f","issued_at":"2027-01-08T08:00:30.336Z","moves":[{"car":"C","from":3,"to":2},{"car":"B","from":2,"to":3}],"entered":[],"frozen_through":3}]}
/parties/dash/notices {"notices":[{"version":3,"request":"06648a5983f6c831c80e1649af6c1119","issued_at":"2027-01-08T08:00:30.350Z","moves":[{"car":"H","from":null,"to":4}],"entered":[{"car":"H","position":4}],"frozen_through":6}]}
