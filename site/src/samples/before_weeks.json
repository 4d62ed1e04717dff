{"hamster":"biscuit","homes":[["biscuit",{"hamster":"biscuit","plan":{"chambers":[["cage",{"column":2,"row":2}],["tower",{"column":4,"row":0}],["hut",{"column":1,"row":0}],["wheel",{"column":0,"row":2}],["sand",{"column":4,"row":3}],["carton",{"column":1,"row":2}]],"tubes":[[{"from":{"column":1,"row":0},"to":{"column":1,"row":1}},"wide"],[{"from":{"column":3,"row":0},"to":{"column":4,"row":0}},"wide"],[{"from":{"column":3,"row":0},"to":{"column":3,"row":1}},"wide"],[{"from":{"column":1,"row":1},"to":{"column":2,"row":1}},"wide"],[{"from":{"column":2,"row":1},"to":{"column":3,"row":1}},"wide"],[{"from":{"column":2,"row":1},"to":{"column":2,"row":2}},"wide"],[{"from":{"column":0,"row":2},"to":{"column":1,"row":2}},"wide"],[{"from":{"column":1,"row":2},"to":{"column":2,"row":2}},"wide"],[{"from":{"column":2,"row":2},"to":{"column":3,"row":2}},"wide"],[{"from":{"column":3,"row":2},"to":{"column":3,"row":3}},"wide"],[{"from":{"column":3,"row":3},"to":{"column":4,"row":3}},"wide"]],"covered":["tower"]},"signs":{"bed":"tower","pantry":"hut","toilet":"sand"},"seeds":{"served":12,"dish":0,"cheeks":0,"piles":[[{"column":1,"row":0},5]],"eaten":7},"bedding":{"served":6,"dish":0,"cheeks":0,"piles":[[{"column":4,"row":0},6]],"eaten":0},"traces":{"scents":[["bed","tower"],["pantry","hut"],["toilet","sand"]],"droppings":[["sand",1]]},"is_upset":false,"nights":1,"last_night":{"evening":{"outlook":{"hamster":"biscuit","plan":{"chambers":[["cage",{"column":2,"row":2}],["tower",{"column":4,"row":0}],["hut",{"column":1,"row":0}],["wheel",{"column":0,"row":2}],["sand",{"column":4,"row":3}],["carton",{"column":1,"row":2}]],"tubes":[[{"from":{"column":1,"row":0},"to":{"column":1,"row":1}},"wide"],[{"from":{"column":3,"row":0},"to":{"column":4,"row":0}},"wide"],[{"from":{"column":3,"row":0},"to":{"column":3,"row":1}},"wide"],[{"from":{"column":1,"row":1},"to":{"column":2,"row":1}},"wide"],[{"from":{"column":2,"row":1},"to":{"column":3,"row":1}},"wide"],[{"from":{"column":2,"row":1},"to":{"column":2,"row":2}},"wide"],[{"from":{"column":0,"row":2},"to":{"column":1,"row":2}},"wide"],[{"from":{"column":1,"row":2},"to":{"column":2,"row":2}},"wide"],[{"from":{"column":2,"row":2},"to":{"column":3,"row":2}},"wide"],[{"from":{"column":3,"row":2},"to":{"column":3,"row":3}},"wide"],[{"from":{"column":3,"row":3},"to":{"column":4,"row":3}},"wide"]],"covered":["tower"]},"traces":{"scents":[],"droppings":[]}},"seeds":{"served":12,"dish":12,"cheeks":0,"piles":[],"eaten":0},"bedding":{"served":6,"dish":6,"cheeks":0,"piles":[],"eaten":0}},"was_upset":false}}]],"records":[["biscuit",1]]}
