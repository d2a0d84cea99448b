{"seed":3141592653,"deeds":[
{"tend":["blanche","salt",{"around":{"face":"front","column":2,"row":0}}]},
{"tend":["blanche","salt",{"around":{"face":"front","column":3,"row":0}}]},
{"tend":["blanche","salt",{"around":{"face":"front","column":4,"row":0}}]},
{"tend":["marigold","cloth","all_over"]},
{"turn":["indigo","flip"]},
{"tend":["indigo","brush","all_over"]},
"wait_a_day",
"wait_a_day",
{"turn":["blanche","tip"]},
{"turn":["marigold","spin_left"]},
{"turn":["marigold","tip"]},
"wait_a_day",
"wait_a_day",
{"turn":["indigo","spin_right"]},
{"turn":["indigo","tip"]},
{"tend":["foundling","cloth",{"around":{"face":"top","column":14,"row":0}}]},
"wait_a_day",
"wait_a_day",
{"tend":["marigold","cloth","all_over"]},
{"turn":["blanche","flip"]},
"wait_a_day",
"wait_a_day",
{"tend":["indigo","salt",{"around":{"face":"front","column":5,"row":7}}]},
{"tend":["indigo","salt",{"around":{"face":"front","column":6,"row":7}}]},
{"tend":["indigo","salt",{"around":{"face":"front","column":7,"row":7}}]},
{"tend":["indigo","salt",{"around":{"face":"front","column":7,"row":7}}]},
{"tend":["indigo","salt",{"around":{"face":"front","column":7,"row":7}}]},
{"tend":["indigo","salt",{"around":{"face":"front","column":8,"row":7}}]},
{"turn":["marigold","flip"]},
"wait_a_day",
"wait_a_day",
{"tend":["marigold","cloth","all_over"]},
{"turn":["blanche","spin_left"]},
{"turn":["blanche","tip"]},
"wait_a_day",
"wait_a_day",
"wait_a_day",
{"tend":["indigo","brush","all_over"]},
{"tend":["marigold","brush",{"around":{"face":"top","column":3,"row":4}}]},
{"tend":["marigold","brush",{"around":{"face":"top","column":4,"row":4}}]},
{"tend":["marigold","brush",{"around":{"face":"top","column":5,"row":4}}]},
{"tend":["marigold","brush",{"around":{"face":"top","column":6,"row":4}}]},
{"tend":["marigold","salt",{"around":{"face":"top","column":3,"row":4}}]},
{"tend":["marigold","salt",{"around":{"face":"top","column":5,"row":4}}]},
"rinse_brush",
"wait_a_day",
{"turn":["indigo","tip"]},
{"tend":["marigold","cloth","all_over"]},
{"turn":["marigold","tip"]},
"wait_a_day",
"wait_a_day",
"wait_a_day",
{"tend":["marigold","brush",{"around":{"face":"front","column":7,"row":7}}]},
{"tend":["marigold","brush",{"around":{"face":"top","column":7,"row":7}}]},
{"tend":["indigo","brush",{"around":{"face":"back","column":0,"row":14}}]},
{"tend":["indigo","brush",{"around":{"face":"back","column":1,"row":14}}]},
{"tend":["indigo","brush",{"around":{"face":"back","column":2,"row":14}}]},
{"tend":["indigo","cloth",{"around":{"face":"back","column":0,"row":13}}]},
{"tend":["indigo","cloth",{"around":{"face":"back","column":1,"row":13}}]},
{"tend":["indigo","cloth",{"around":{"face":"back","column":2,"row":13}}]},
{"tend":["indigo","cloth",{"around":{"face":"back","column":3,"row":13}}]},
"rinse_brush",
"wait_a_day",
"wait_a_day",
{"turn":["blanche","tip"]},
{"tend":["marigold","cloth","all_over"]},
"wait_a_day",
"wait_a_day",
{"tend":["indigo","salt","all_over"]},
{"turn":["indigo","flip"]},
{"tend":["foundling","salt",{"around":{"face":"left","column":6,"row":7}}]},
{"tend":["foundling","salt",{"around":{"face":"left","column":7,"row":7}}]},
{"tend":["foundling","salt",{"around":{"face":"left","column":8,"row":7}}]},
"wait_a_day",
"wait_a_day",
"wait_a_day",
{"tend":["foundling","brush","all_over"]},
{"tend":["blanche","brush",{"around":{"face":"top","column":0,"row":7}}]},
{"tend":["blanche","brush",{"around":{"face":"top","column":1,"row":7}}]},
{"tend":["blanche","brush",{"around":{"face":"top","column":2,"row":7}}]},
{"tend":["blanche","brush",{"around":{"face":"back","column":7,"row":7}}]},
{"tend":["indigo","brush",{"around":{"face":"top","column":7,"row":7}}]},
"wait_a_day",
{"turn":["marigold","spin_right"]},
{"turn":["marigold","tip"]},
{"tend":["marigold","cloth","all_over"]},
{"tend":["marigold","brush","all_over"]},
"wait_a_day",
"wait_a_day",
"wait_a_day",
"rinse_brush",
{"turn":["foundling","tip"]},
{"tend":["foundling","cloth",{"around":{"face":"top","column":7,"row":7}}]},
{"tend":["foundling","cloth",{"around":{"face":"right","column":7,"row":7}}]},
"wait_a_day",
"wait_a_day",
{"tend":["marigold","salt","all_over"]},
{"cut":"marigold"},
"wait_a_day",
"wait_a_day",
"wait_a_day",
{"turn":["blanche","flip"]},
{"tend":["blanche","cloth","all_over"]},
"wait_a_day",
"wait_a_day",
{"tend":["indigo","salt","all_over"]},
{"tend":["indigo","salt","all_over"]},
{"turn":["foundling","flip"]},
"wait_a_day",
"wait_a_day",
"wait_a_day",
{"tend":["blanche","brush","all_over"]},
{"tend":["foundling","brush",{"around":{"face":"right","column":0,"row":0}}]},
"wait_a_day",
"wait_a_day",
"wait_a_day",
{"turn":["indigo","tip"]},
"wait_a_day",
{"tend":["blanche","salt",{"around":{"face":"top","column":7,"row":7}}]},
{"cut":"blanche"},
{"cut":"indigo"}
]}
