{"formulas":[{"name":"Yolk brioche",
"stages":[{"name":"Starter"},{"name":"Overnight sponge"},{"name":"Final mix"}],
"ingredients":[
  {"name":"Bread flour","kind":"flour","water":0,"weighing":"main_scale",
    "early":[{"share":50000},{"share":250000}],"closing":{"final":{"weight":0}}},
  {"name":"Ripe starter","kind":"culture","water":500,"weighing":"main_scale",
    "early":[{"share":20000},{"weight":0}],"closing":{"final":{"weight":0}}},
  {"name":"Water","kind":"other","water":1000,"weighing":"main_scale",
    "early":[{"share":50000},{"share":40000}],"closing":{"final":{"weight":0}}},
  {"name":"Whole milk","kind":"other","water":870,"weighing":"main_scale",
    "early":[{"weight":0},{"share":120000}],"closing":{"total":{"share":150000}}},
  {"name":"Eggs","kind":"other","water":750,"weighing":{"whole_units":["egg",50000]},
    "early":[{"weight":0},{"share":50000}],"closing":{"total":{"share":480000}}},
  {"name":"Sugar","kind":"other","water":0,"weighing":"main_scale",
    "early":[{"weight":0},{"share":20000}],"closing":{"total":{"share":120000}}},
  {"name":"Salt","kind":"other","water":0,"weighing":"fine_scale",
    "early":[{"weight":0},{"weight":0}],"closing":{"total":{"share":20000}}},
  {"name":"Instant yeast","kind":"other","water":0,"weighing":"fine_scale",
    "early":[{"weight":0},{"share":1000}],"closing":{"total":{"share":8000}}},
  {"name":"Butter","kind":"other","water":160,"weighing":"main_scale",
    "early":[{"weight":0},{"weight":0}],"closing":{"total":{"share":450000}}},
  {"name":"Egg yolks","kind":"other","water":500,"weighing":{"whole_units":["yolk",18000]},
    "early":[{"weight":0},{"weight":0}],"closing":{"total":{"share":100000}}}],
"batch":{"scarce":[9,240000]},"piece_weight":80000,"kept_back":60000,"bowl_loss":20000}],
"open":0,"scale":"five","mixer":3000000}
