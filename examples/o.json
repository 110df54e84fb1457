{
  "bridge_width": 2,
  "openings": [
    { "name": "O", "outline": [[0,0], [20,0], [20,30], [0,30]], "holes": [[[3,6], [15,6], [15,24], [3,24]]] }
  ],
  "protected": [{ "outline": [[0,0], [3,0], [3,30], [0,30]] }]
}
