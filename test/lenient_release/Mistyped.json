{"name":"Mistyped","length":80.0000,"breadth":12.0000,"marks":{"forward":1.5000,"midships":0.0000,"aft":-2.0000},"table_density":1.0250,"hydrostatics":[{"draft":0.5000,"displacement":450.000,"tpc":9.500,"lcf":-0.4000,"mtc":58.000},{"draft":4.5000,"displacement":4830.000,"tpc":9.900,"lcf":0.6000,"mtc":65.000}],"tanks":[{"name":"Forepeak","rows":[{"level":0.0000,"volume":0.000},{"level":4.0000,"volume":180.000}]}]}