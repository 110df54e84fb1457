{
  "bridge_width": 6,
  "large_island_area": 1500,
  "openings": [
    {
      "name": "R",
      "outline": [[0,0], [16,0], [16,40], [32,40], [52,0], [70,0], [48,43], [60,50], [66,62], [66,80], [58,94], [44,100], [0,100]],
      "holes": [[[16,54], [40,54], [50,64], [50,77], [40,86], [16,86]]]
    },
    {
      "name": "O",
      "outline": [[110,0], [134,0], [152,12], [160,34], [160,66], [152,88], [134,100], [110,100], [92,88], [84,66], [84,34], [92,12]],
      "holes": [[[114,14], [130,14], [140,22], [144,38], [144,62], [140,78], [130,86], [114,86], [104,78], [100,62], [100,38], [104,22]]]
    },
    {
      "name": "A",
      "outline": [[168,0], [185,0], [193,22], [231,22], [239,0], [256,0], [220,100], [204,100]],
      "holes": [[[198,36], [226,36], [212,77]]]
    },
    {
      "name": "D",
      "outline": [[270,0], [310,0], [332,12], [342,34], [342,66], [332,88], [310,100], [270,100]],
      "holes": [[[286,14], [306,14], [320,22], [326,38], [326,62], [320,78], [306,86], [286,86]]]
    }
  ],
  "protected": [
    { "name": "crossbar of the A", "outline": [[190,20], [234,20], [234,38], [190,38]] }
  ]
}
