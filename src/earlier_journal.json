{"story":{"text":"Zoë: \u001a\n\u001a pays [-\u001a coins] ","places":[{"roll":1,"at":6,"is_present":true,"deletion":0,"words":"Zoë:"},{"roll":2,"at":8,"is_present":true,"deletion":0,"words":""},{"roll":3,"at":17,"is_present":true,"deletion":0,"words":"pays [-"},{"roll":4,"at":26,"is_present":false,"deletion":2,"words":"coins]"},{"roll":0,"at":26,"is_present":false,"deletion":1,"words":"Zoë:"}]},"rolls":[{"outcome":{"throw":{"dice":{"pools":[{"count":1,"sides":20,"kept":1,"keeps_lowest":false,"is_subtracted":false}],"bonus":3},"faces":[[4]]}},"lead_in":"Zoë:"},{"outcome":{"throw":{"dice":{"pools":[{"count":1,"sides":20,"kept":1,"keeps_lowest":false,"is_subtracted":false}],"bonus":4,"target":{"comparison":"at_least","number":15}},"faces":[[4]]}},"lead_in":"Zoë:","same_dice_as":0},{"outcome":{"draw":{"table":"name","text":"Corvin","steps":[{"pick":{"table":"name","line":"Corvin","was_shuffled":false}}]}},"lead_in":""},{"outcome":{"throw":{"dice":{"pools":[{"count":2,"sides":4,"kept":1,"keeps_lowest":true,"is_subtracted":false}],"bonus":0},"faces":[[2,4]]}},"lead_in":"Corvin pays [-"},{"outcome":{"draw":{"table":"weather","text":"fog as thick as porridge","steps":[{"pick":{"table":"weather","line":"fog as thick as porridge","was_shuffled":false}}]}},"lead_in":"Corvin pays [-2 coins]"}],"decks":{"dealt":{"name":["Corvin"]}}}