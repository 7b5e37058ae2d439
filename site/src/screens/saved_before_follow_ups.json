{"id":"old","created":"2027-01-08T09:00:00.000Z","is_practice":true,"details":{"client":"Maureen Okafor","adviser":"Ruth","venue":"Eastgate Library","office":"the benefits helpline","phone":"01632 960 412"},"facts":[{"label":"Date of birth","value":"14 March 1961","is_for_security":true},{"label":"National Insurance number","value":"QQ 12 34 56 C","is_for_security":true},{"label":"Postcode","value":"EG4 7TL","is_for_security":true},{"label":"Date on the letter","value":"18 December","is_for_security":false},{"label":"Last payment","value":"£393.45 on 28 November","is_for_security":false}],"fact_gaps":[],"order":[],"call":{"questions":[[1,{"id":1,"text":"Why did the payments stop?","department":"Claims","is_personal":true,"is_essential":true,"facts":["Date on the letter","Last payment"]}],[3,{"id":3,"text":"Where should a fit note be sent?","department":"","is_personal":false,"is_essential":false,"facts":[]}]],"next_id":7,"line":{"state":"ended","officials":[{"picked_up":"2027-01-08T09:00:00.000Z","name":"Dev","department":"Claims","reference":"AB1234","is_introduced":true,"consent":"confirmed"}],"history":[{"state":"queueing","from":"2027-01-08T09:00:00.000Z"},{"state":"talking","from":"2027-01-08T09:00:00.000Z"},{"state":"ended","from":"2027-01-08T09:00:00.000Z"}]},"answers":[{"id":0,"question":1,"official":0,"wording":{"text":"A missed form","follow_ups":[{"kind":"promise","what":"to post a new form","due":"2027-01-13"}]},"stage":"noted","earlier":[],"before_read_back":"noted","was_an_answer":true}]},"timer":{"from":"2027-01-08T09:00:00.000Z","until":"2027-01-08T09:30:00.000Z"},"place":"between_questions","skipped":[],"heading_for":""}
