// Orders as earlier versions of the page saved them. People still have such text in their browsers,
// so never bring it up to date.

// The sample wedding with a Hot box, confirmed before there were waves.
pub const wedding = `{"order":{"details":{"title":"Okafor wedding","venue":"St Anne’s Hall","date":"2027-04-13"},"event":{"guests":120,"arrival":930,"courses":[{"name":"Canapés","time":1020},{"name":"Mains","time":1110},{"name":"Dessert","time":1170}],"dishes":[{"recipe":{"name":"Arancini","portions_per_tray":40,"coolest":190,"hottest":210,"heating_minutes":15,"hold_limit":20},"course":0,"quantity":150,"unit":"percent"},{"recipe":{"name":"Lemon chicken","portions_per_tray":18,"coolest":180,"hottest":200,"heating_minutes":35,"hold_limit":60},"course":1,"quantity":60,"unit":"percent"},{"recipe":{"name":"Roast salmon","portions_per_tray":14,"coolest":160,"hottest":180,"heating_minutes":15,"hold_limit":15},"course":1,"quantity":40,"unit":"percent"},{"recipe":{"name":"Roast potatoes","portions_per_tray":30,"coolest":210,"hottest":230,"heating_minutes":30,"hold_limit":40},"course":1,"quantity":100,"unit":"percent"},{"recipe":{"name":"Roast vegetables","portions_per_tray":35,"coolest":190,"hottest":220,"heating_minutes":20,"hold_limit":45},"course":1,"quantity":100,"unit":"percent"},{"recipe":{"name":"Sticky toffee pudding","portions_per_tray":24,"coolest":160,"hottest":180,"heating_minutes":25,"hold_limit":60},"course":2,"quantity":100,"unit":"percent"}],"appliances":[{"name":"Range oven","kind":{"oven":250},"shelves":4},{"name":"Wall oven","kind":{"oven":200},"shelves":4},{"name":"Warming cabinet","kind":"cabinet","shelves":6},{"name":"Hot box","kind":"cabinet","shelves":4,"rent":35}],"allowances":{"setup":30,"changeover":10,"counter":10}},"status":{"confirmed":[{"dish":0,"oven":{"appliance":1,"shelf":0},"degrees":190,"in_at":1005,"out_at":1020},{"dish":0,"oven":{"appliance":1,"shelf":1},"degrees":190,"in_at":1005,"out_at":1020},{"dish":0,"oven":{"appliance":1,"shelf":2},"degrees":190,"in_at":1005,"out_at":1020},{"dish":0,"oven":{"appliance":1,"shelf":3},"degrees":190,"in_at":1005,"out_at":1020},{"dish":0,"oven":{"appliance":0,"shelf":0},"degrees":200,"in_at":1005,"out_at":1020},{"dish":3,"oven":{"appliance":0,"shelf":0},"degrees":210,"in_at":1060,"out_at":1090,"cabinet":{"appliance":2,"shelf":0}},{"dish":3,"oven":{"appliance":0,"shelf":1},"degrees":210,"in_at":1060,"out_at":1090,"cabinet":{"appliance":2,"shelf":1}},{"dish":3,"oven":{"appliance":0,"shelf":2},"degrees":210,"in_at":1060,"out_at":1090,"cabinet":{"appliance":2,"shelf":2}},{"dish":3,"oven":{"appliance":0,"shelf":3},"degrees":210,"in_at":1060,"out_at":1090,"cabinet":{"appliance":2,"shelf":3}},{"dish":1,"oven":{"appliance":1,"shelf":0},"degrees":180,"in_at":1060,"out_at":1095,"cabinet":{"appliance":2,"shelf":4}},{"dish":1,"oven":{"appliance":1,"shelf":1},"degrees":180,"in_at":1060,"out_at":1095,"cabinet":{"appliance":2,"shelf":5}},{"dish":1,"oven":{"appliance":1,"shelf":2},"degrees":180,"in_at":1060,"out_at":1095,"cabinet":{"appliance":3,"shelf":0}},{"dish":1,"oven":{"appliance":1,"shelf":3},"degrees":180,"in_at":1060,"out_at":1095,"cabinet":{"appliance":3,"shelf":1}},{"dish":4,"oven":{"appliance":0,"shelf":0},"degrees":210,"in_at":1090,"out_at":1110},{"dish":4,"oven":{"appliance":0,"shelf":1},"degrees":210,"in_at":1090,"out_at":1110},{"dish":4,"oven":{"appliance":0,"shelf":2},"degrees":210,"in_at":1090,"out_at":1110},{"dish":4,"oven":{"appliance":0,"shelf":3},"degrees":210,"in_at":1090,"out_at":1110},{"dish":2,"oven":{"appliance":1,"shelf":0},"degrees":180,"in_at":1095,"out_at":1110},{"dish":2,"oven":{"appliance":1,"shelf":1},"degrees":180,"in_at":1095,"out_at":1110},{"dish":2,"oven":{"appliance":1,"shelf":2},"degrees":180,"in_at":1095,"out_at":1110},{"dish":2,"oven":{"appliance":1,"shelf":3},"degrees":180,"in_at":1095,"out_at":1110},{"dish":5,"oven":{"appliance":0,"shelf":0},"degrees":170,"in_at":1145,"out_at":1170},{"dish":5,"oven":{"appliance":0,"shelf":1},"degrees":170,"in_at":1145,"out_at":1170},{"dish":5,"oven":{"appliance":0,"shelf":2},"degrees":170,"in_at":1145,"out_at":1170},{"dish":5,"oven":{"appliance":0,"shelf":3},"degrees":170,"in_at":1145,"out_at":1170},{"dish":5,"oven":{"appliance":1,"shelf":0},"degrees":170,"in_at":1145,"out_at":1170}]},"has_moved":false},"created":"2027-03-01T09:00:00.000252Z"}`

// This is what the page showed for it then.
pub const wedding_timetable: List<Text> = [
  "3:30 PM Arrive and unload",
  "4:15 PM Preheat to 200 °C Range oven",
  "4:15 PM Preheat to 190 °C Wall oven",
  "4:45 PM Heat 4 trays of Arancini at 190 °C Wall oven, shelves 1–4",
  "4:45 PM Heat 1 tray of Arancini at 200 °C Range oven, shelf 1",
  "5:00 PM Take out 4 trays of Arancini Wall oven, shelves 1–4 → the table",
  "5:00 PM Take out 1 tray of Arancini Range oven, shelf 1 → the table",
  "5:00 PM Serve Canapés",
  "5:00 PM Turn to 210 °C Range oven",
  "5:00 PM Turn to 180 °C Wall oven",
  "5:40 PM Switch on Warming cabinet",
  "5:40 PM Heat 4 trays of Roast potatoes at 210 °C Range oven, shelves 1–4",
  "5:40 PM Heat 4 trays of Lemon chicken at 180 °C Wall oven, shelves 1–4",
  "5:45 PM Switch on Hot box",
  "6:10 PM Take out 4 trays of Roast potatoes Range oven, shelves 1–4 → Warming cabinet, shelves 1–4",
  "6:10 PM Heat 4 trays of Roast vegetables at 210 °C Range oven, shelves 1–4",
  "6:15 PM Take out 2 trays of Lemon chicken Wall oven, shelves 1–2 → Warming cabinet, shelves 5–6",
  "6:15 PM Take out 2 trays of Lemon chicken Wall oven, shelves 3–4 → Hot box, shelves 1–2",
  "6:15 PM Heat 4 trays of Roast salmon at 180 °C Wall oven, shelves 1–4",
  "6:30 PM Take out 4 trays of Roast vegetables Range oven, shelves 1–4 → the table",
  "6:30 PM Take out 4 trays of Roast salmon Wall oven, shelves 1–4 → the table",
  "6:30 PM Serve Mains",
  "6:30 PM Turn to 170 °C Range oven",
  "6:30 PM Turn to 170 °C Wall oven",
  "7:05 PM Heat 4 trays of Sticky toffee pudding at 170 °C Range oven, shelves 1–4",
  "7:05 PM Heat 1 tray of Sticky toffee pudding at 170 °C Wall oven, shelf 1",
  "7:30 PM Take out 4 trays of Sticky toffee pudding Range oven, shelves 1–4 → the table",
  "7:30 PM Take out 1 tray of Sticky toffee pudding Wall oven, shelf 1 → the table",
  "7:30 PM Serve Dessert",
]

// This was confirmed before the book's limits counted. Its one tray waits 70 minutes, which is
// within its own limit of 75, and over the example book's 60.
pub const pudding = `{"order":{"details":{"title":"Tea","venue":"Hall"},"event":{"guests":20,"arrival":930,"courses":[{"name":"Dessert","time":1170}],"dishes":[{"recipe":{"name":"Sticky toffee pudding","portions_per_tray":24,"coolest":160,"hottest":180,"heating_minutes":25,"hold_limit":75},"course":0,"quantity":100,"unit":"percent"}],"appliances":[{"name":"Oven","kind":{"oven":250},"shelves":4},{"name":"Cabinet","kind":"cabinet","shelves":6}],"allowances":{"setup":30,"changeover":10,"counter":10}},"status":{"confirmed":[{"dish":0,"oven":{"appliance":0,"shelf":0},"degrees":170,"in_at":1075,"out_at":1100,"cabinet":{"appliance":1,"shelf":0}}]}},"created":"2027-01-01T09:00:00Z"}`

// Roast potatoes for 100 in three waves with fresh trays, confirmed before trays were part-filled.
pub const potatoes = `{"order":{"details":{"title":"","venue":""},"event":{"guests":100,"arrival":960,"courses":[{"name":"Mains","time":1110,"waves":3,"gap":20}],"dishes":[{"recipe":{"name":"Roast potatoes","portions_per_tray":30,"coolest":210,"hottest":230,"heating_minutes":30,"hold_limit":40},"course":0,"quantity":100,"unit":"percent","has_fresh_trays":true}],"appliances":[{"name":"Oven","kind":{"oven":250},"shelves":4}],"allowances":{"setup":30,"changeover":10,"counter":10}},"status":{"confirmed":[{"dish":0,"oven":{"appliance":0,"shelf":0},"degrees":220,"in_at":1080,"out_at":1110,"feeds":{"first":0,"last":0}},{"dish":0,"oven":{"appliance":0,"shelf":1},"degrees":220,"in_at":1080,"out_at":1110,"feeds":{"first":0,"last":0}},{"dish":0,"oven":{"appliance":0,"shelf":2},"degrees":220,"in_at":1100,"out_at":1130,"feeds":{"first":1,"last":1}},{"dish":0,"oven":{"appliance":0,"shelf":3},"degrees":220,"in_at":1100,"out_at":1130,"feeds":{"first":1,"last":1}},{"dish":0,"oven":{"appliance":0,"shelf":0},"degrees":220,"in_at":1120,"out_at":1150,"feeds":{"first":2,"last":2}},{"dish":0,"oven":{"appliance":0,"shelf":1},"degrees":220,"in_at":1120,"out_at":1150,"feeds":{"first":2,"last":2}}]},"has_moved":false},"created":"2027-03-01T09:00:00.000252Z"}`

// A copy, from before copies were marked.
pub const unmarked_copy = `{"order":{"details":{"title":"Copy of Supper","venue":"Hall"},"event":{"guests":9,"arrival":930},"status":"draft","has_moved":false},"created":"2027-03-01T09:00:00Z"}`

// A reopened order without its entry, from before moves were remembered.
pub const reopened =
  `{"details":{"venue":"Hall"},"event":{"guests":9,"arrival":930},"status":{"reopened":8}}`
