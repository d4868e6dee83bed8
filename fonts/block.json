{
  "mm_per_unit": 1,
  "letters": {
    "A": [[[0,0],[17,0],[25,24],[59,24],[67,0],[84,0],[50,100],[34,100]],[[30,39],[42,75],[54,39]]],
    "B": [[[0,0],[50,0],[66,16],[66,41],[55,52],[64,61],[64,84],[48,100],[0,100]],[[16,16],[16,43],[43,43],[50,36],[50,23],[43,16]],[[16,59],[16,84],[41,84],[48,77],[48,66],[41,59]]],
    "C": [[[20,0],[66,0],[66,16],[27,16],[16,27],[16,73],[27,84],[66,84],[66,100],[20,100],[0,80],[0,20]]],
    "D": [[[0,0],[46,0],[68,22],[68,78],[46,100],[0,100]],[[16,16],[16,84],[39,84],[52,71],[52,29],[39,16]]],
    "E": [[[0,0],[58,0],[58,16],[16,16],[16,43],[52,43],[52,59],[16,59],[16,84],[58,84],[58,100],[0,100]]],
    "F": [[[0,0],[16,0],[16,41],[50,41],[50,57],[16,57],[16,84],[56,84],[56,100],[0,100]]],
    "G": [[[20,0],[68,0],[68,54],[38,54],[38,39],[52,39],[52,16],[27,16],[16,27],[16,73],[27,84],[64,84],[64,100],[20,100],[0,80],[0,20]]],
    "H": [[[0,0],[16,0],[16,43],[52,43],[52,0],[68,0],[68,100],[52,100],[52,59],[16,59],[16,100],[0,100]]],
    "I": [[[0,0],[16,0],[16,100],[0,100]]],
    "J": [[[0,0],[30,0],[46,16],[46,100],[30,100],[30,23],[23,16],[0,16]]],
    "K": [[[0,0],[16,0],[16,45],[50,0],[70,0],[31,52],[68,100],[48,100],[16,58],[16,100],[0,100]]],
    "L": [[[0,0],[56,0],[56,16],[16,16],[16,100],[0,100]]],
    "M": [[[0,0],[16,0],[16,68],[44,20],[72,68],[72,0],[88,0],[88,100],[72,100],[44,51],[16,100],[0,100]]],
    "N": [[[0,0],[16,0],[16,69],[54,0],[70,0],[70,100],[54,100],[54,31],[16,100],[0,100]]],
    "O": [[[20,0],[50,0],[70,20],[70,80],[50,100],[20,100],[0,80],[0,20]],[[27,16],[16,27],[16,73],[27,84],[43,84],[54,73],[54,27],[43,16]]],
    "P": [[[0,0],[16,0],[16,40],[48,40],[64,56],[64,84],[48,100],[0,100]],[[16,56],[16,84],[41,84],[48,77],[48,63],[41,56]]],
    "Q": [[[20,0],[42,0],[54,-14],[74,-14],[56,6],[70,20],[70,80],[50,100],[20,100],[0,80],[0,20]],[[27,16],[16,27],[16,73],[27,84],[43,84],[54,73],[54,27],[43,16]]],
    "R": [[[0,0],[16,0],[16,40],[29,40],[50,0],[68,0],[47,40],[64,56],[64,84],[48,100],[0,100]],[[16,56],[16,84],[41,84],[48,77],[48,63],[41,56]]],
    "S": [[[2,0],[46,0],[62,16],[62,42],[46,58],[23,58],[16,65],[16,77],[23,84],[58,84],[58,100],[16,100],[0,84],[0,58],[16,42],[39,42],[46,35],[46,23],[39,16],[2,16]]],
    "T": [[[28,0],[44,0],[44,84],[72,84],[72,100],[0,100],[0,84],[28,84]]],
    "U": [[[20,0],[48,0],[68,20],[68,100],[52,100],[52,27],[41,16],[27,16],[16,27],[16,100],[0,100],[0,20]]],
    "V": [[[34,0],[50,0],[84,100],[67,100],[42,25],[17,100],[0,100]]],
    "W": [[[24,0],[40,0],[58,68],[76,0],[92,0],[116,100],[100,100],[83,30],[65,100],[51,100],[33,30],[16,100],[0,100]]],
    "X": [[[0,0],[18,0],[38,35],[58,0],[76,0],[47,50],[76,100],[58,100],[38,65],[18,100],[0,100],[29,50]]],
    "Y": [[[31,0],[47,0],[47,42],[78,100],[60,100],[39,60],[18,100],[0,100],[31,42]]],
    "Z": [[[0,0],[64,0],[64,16],[20,16],[64,84],[64,100],[2,100],[2,84],[44,84],[0,16]]],
    ".": [[[0,0],[16,0],[16,16],[0,16]]],
    ",": [[[0,-16],[9,-16],[18,0],[18,16],[2,16],[2,0],[6,0]]],
    "-": [[[0,36],[34,36],[34,52],[0,52]]],
    "'": [[[3,68],[13,68],[16,100],[0,100]]],
    "!": [[[0,0],[16,0],[16,16],[0,16]],[[3,30],[13,30],[16,100],[0,100]]]
  }
}
