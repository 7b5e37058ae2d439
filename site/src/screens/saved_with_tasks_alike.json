{"id":"first-5-6","created":"2027-01-06T09:00:00.000Z","follows":"first-5","is_practice":true,"details":{"client":"Maureen Okafor","adviser":"Ruth","venue":"Eastgate Library","office":"the benefits helpline","phone":"01632 960 412"},"facts":[{"label":"Date of birth","value":"14 March 1961","is_for_security":true},{"label":"National Insurance number","value":"QQ 12 34 56 C","is_for_security":true},{"label":"Postcode","value":"EG4 7TL","is_for_security":true},{"label":"Date on the letter","value":"18 December","is_for_security":false},{"label":"Last payment","value":"£393.45 on 28 November","is_for_security":false}],"fact_gaps":[],"order":[],"call":{"questions":[[1,{"id":1,"text":"Why did the payments stop?","department":"Claims","is_personal":true,"is_essential":true,"facts":["Date on the letter","Last payment"],"earlier_notes":[{"wording":{"text":"A missed form","follow_ups":[{"kind":"to_do","what":"send it in"}]},"source":{"said_by":{"position":0,"name":"Dev","department":"Claims","reference":"","picked_up":"2027-01-04T09:00:00.000Z"},"standing":"noted"},"done":[{"kind":"to_do","what":"send it in"}]}]}],[2,{"id":2,"text":"Is the new address on the claim?","department":"Claims","is_personal":true,"is_essential":false,"facts":["Postcode"],"earlier_notes":[{"wording":{"text":"We need the tenancy","follow_ups":[{"kind":"to_do","what":"send it in"}]},"source":{"said_by":{"position":0,"name":"Dev","department":"Claims","reference":"","picked_up":"2027-01-04T09:00:00.000Z"},"standing":"noted"},"done":[{"kind":"to_do","what":"send it in"}]}]}],[3,{"id":3,"text":"Where should a fit note be sent?","department":"","is_personal":false,"is_essential":false,"facts":[],"earlier_notes":[{"wording":{"text":"","follow_ups":[{"kind":"to_do","what":"send it in"}]},"source":{"said_by":{"position":0,"name":"Dev","department":"Claims","reference":"","picked_up":"2027-01-04T09:00:00.000Z"},"standing":"noted"},"done":[{"kind":"to_do","what":"send it in"}]}]}]],"next_id":4,"line":{"state":"not_dialled","officials":[],"history":[]},"answers":[],"said_the_same":[]},"place":"between_questions","skipped":[],"heading_for":"","carried":[{"reminder":{"follow_up":{"kind":"to_do","what":"send it in"},"asked":"Is the new address on the claim?","source":{"said_by":{"position":0,"name":"Dev","department":"Claims","reference":"","picked_up":"2027-01-04T09:00:00.000Z"},"standing":"noted"},"had_different_answers":false},"is_done":false},{"reminder":{"follow_up":{"kind":"to_do","what":"send it in"},"asked":"Where should a fit note be sent?","source":{"said_by":{"position":0,"name":"Dev","department":"Claims","reference":"","picked_up":"2027-01-04T09:00:00.000Z"},"standing":"noted"},"had_different_answers":false},"is_done":false}]}
