{"start_day":"2027-01-06"}
{"set_settings":{"hall_name":"Harbor Local 9","charges":{"refusals":"first","free_below":0.00,"absences":true,"excuses":false},"newcomer":"average"}}
{"add_worker":[{"name":"Ann Okafor","skills":["crane","lasher"],"is_on_leave":false},112.00]}
{"add_worker":[{"name":"Bo Lindqvist","skills":["lasher"],"is_on_leave":false},104.00]}
{"add_worker":[{"name":"Carmen Díaz","skills":["crane","forklift"],"is_on_leave":false},120.00]}
{"add_worker":[{"name":"Dev Patel","skills":["forklift"],"is_on_leave":false},104.00]}
{"add_worker":[{"name":"Eli Brandt","skills":[],"is_on_leave":false},96.00]}
{"add_worker":[{"name":"Fatou Sow","skills":["lasher","forklift"],"is_on_leave":false},108.50]}
{"add_worker":[{"name":"Gus Novak","skills":["crane"],"is_on_leave":false},128.00]}
{"add_worker":[{"name":"Hana Mori","skills":["lasher"],"is_on_leave":false},116.00]}
{"set_date":"2027-01-05"}
{"add_job":{"title":"Pier 4 lashing","skills":["lasher"],"hours":8.00,"places":2}}
{"add_job":{"title":"Gantry 2","skills":["crane"],"hours":10.00,"places":1}}
{"add_job":{"title":"Shed sweep","skills":[],"hours":4.00,"places":1}}
{"mark":[1,0,"accepted"]}
{"mark":[5,0,"refused"]}
{"mark":[0,0,"accepted"]}
{"mark":[2,1,"accepted"]}
{"mark":[4,2,"absent"]}
{"mark":[3,2,"accepted"]}
{"start_day":"2027-01-06"}
{"add_job":{"title":"Pier 7 lashing","skills":["lasher"],"hours":8.00,"places":2}}
{"add_job":{"title":"Reefer yard","skills":["forklift"],"hours":6.00,"places":1}}
{"add_job":{"title":"Gantry 1","skills":["crane"],"hours":10.00,"places":1}}
{"add_job":{"title":"Lines","skills":[],"hours":2.00,"places":2}}
