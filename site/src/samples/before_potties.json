{"hamster":"biscuit","homes":[["biscuit",{"hamster":"biscuit","plan":{"chambers":[["cage",{"column":2,"row":2}],["tower",{"column":4,"row":0}],["hut",{"column":1,"row":0}],["wheel",{"column":0,"row":2}],["sand",{"column":4,"row":3}],["carton",{"column":1,"row":2}]],"tubes":[[{"from":{"column":1,"row":0},"to":{"column":1,"row":1}},"wide"],[{"from":{"column":3,"row":0},"to":{"column":4,"row":0}},"wide"],[{"from":{"column":3,"row":0},"to":{"column":3,"row":1}},"wide"],[{"from":{"column":1,"row":1},"to":{"column":2,"row":1}},"wide"],[{"from":{"column":2,"row":1},"to":{"column":3,"row":1}},"wide"],[{"from":{"column":2,"row":1},"to":{"column":2,"row":2}},"wide"],[{"from":{"column":0,"row":2},"to":{"column":1,"row":2}},"wide"],[{"from":{"column":1,"row":2},"to":{"column":2,"row":2}},"wide"],[{"from":{"column":2,"row":2},"to":{"column":3,"row":2}},"wide"],[{"from":{"column":3,"row":2},"to":{"column":3,"row":3}},"wide"],[{"from":{"column":3,"row":3},"to":{"column":4,"row":3}},"wide"],[{"from":{"column":0,"row":0},"to":{"column":0,"row":1}},"narrow"]],"covered":["tower"]},"signs":{"bed":"tower","pantry":"hut","toilet":"sand"},"seeds":{"served":24,"dish":0,"cheeks":0,"piles":[[{"column":1,"row":2},3]],"eaten":21},"bedding":{"served":12,"dish":6,"cheeks":0,"piles":[[{"column":1,"row":0},6]],"eaten":0},"traces":{"scents":[["bed","hut"],["pantry","carton"],["toilet","sand"]],"droppings":[["sand",1]]},"is_upset":false,"nights":3,"last_night":{"evening":{"outlook":{"hamster":"biscuit","plan":{"chambers":[["cage",{"column":2,"row":2}],["tower",{"column":4,"row":0}],["hut",{"column":1,"row":0}],["wheel",{"column":0,"row":2}],["sand",{"column":4,"row":3}],["carton",{"column":1,"row":2}]],"tubes":[[{"from":{"column":1,"row":0},"to":{"column":1,"row":1}},"wide"],[{"from":{"column":3,"row":0},"to":{"column":4,"row":0}},"wide"],[{"from":{"column":3,"row":0},"to":{"column":3,"row":1}},"wide"],[{"from":{"column":1,"row":1},"to":{"column":2,"row":1}},"wide"],[{"from":{"column":2,"row":1},"to":{"column":3,"row":1}},"wide"],[{"from":{"column":2,"row":1},"to":{"column":2,"row":2}},"wide"],[{"from":{"column":0,"row":2},"to":{"column":1,"row":2}},"wide"],[{"from":{"column":1,"row":2},"to":{"column":2,"row":2}},"wide"],[{"from":{"column":2,"row":2},"to":{"column":3,"row":2}},"wide"],[{"from":{"column":3,"row":2},"to":{"column":3,"row":3}},"wide"],[{"from":{"column":3,"row":3},"to":{"column":4,"row":3}},"wide"]],"covered":["tower"]},"traces":{"scents":[["bed","tower"],["pantry","carton"],["toilet","sand"]],"droppings":[]},"weekday":"tuesday"},"seeds":{"served":24,"dish":0,"cheeks":0,"piles":[[{"column":1,"row":2},10]],"eaten":14},"bedding":{"served":12,"dish":6,"cheeks":0,"piles":[[{"column":4,"row":0},6]],"eaten":0}},"was_upset":false},"week":{"missed":[[{"sign":["pantry","hut"]}],[{"sign":["bed","tower"]},{"sign":["pantry","hut"]}]]}}]],"records":[["biscuit",1]],"best_weeks":[["biscuit",2]]}
