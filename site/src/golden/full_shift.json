{"current":"closing-time","drafts":{"three-drums":[{"at":{"x":177,"y":-88},"notch":0},{"at":{"x":-197,"y":-149},"notch":0},{"at":{"x":-75,"y":168},"notch":0}],"elbow-room":[{"at":{"x":-110,"y":40},"notch":12},{"at":{"x":-210,"y":140},"notch":0},{"at":{"x":270,"y":-60},"notch":0},{"at":{"x":-35,"y":-270},"notch":12}],"mind-the-nails":[{"at":{"x":132,"y":-119},"notch":15},{"at":{"x":-244,"y":-176},"notch":0},{"at":{"x":-94,"y":107},"notch":0},{"at":{"x":184,"y":126},"notch":9}],"the-runts":[{"at":{"x":178,"y":94},"notch":0},{"at":{"x":-177,"y":-94},"notch":0},{"at":{"x":-151,"y":284},"notch":0},{"at":{"x":152,"y":-284},"notch":0},{"at":{"x":97,"y":362},"notch":0},{"at":{"x":-102,"y":-374},"notch":0}],"spooning":[{"at":{"x":-17,"y":-81},"notch":8},{"at":{"x":121,"y":-1},"notch":20},{"at":{"x":-154,"y":302},"notch":0},{"at":{"x":52,"y":-41},"notch":0},{"at":{"x":-335,"y":175},"notch":0}],"the-cactus":[{"at":{"x":-7,"y":-154},"notch":15},{"at":{"x":-233,"y":30},"notch":0},{"at":{"x":264,"y":83},"notch":0},{"at":{"x":80,"y":281},"notch":0},{"at":{"x":0,"y":93},"notch":9},{"at":{"x":151,"y":-237},"notch":15}],"lumber-yard":[{"at":{"x":0,"y":100},"notch":0},{"at":{"x":31,"y":220},"notch":12},{"at":{"x":64,"y":-20},"notch":0},{"at":{"x":-11,"y":320},"notch":12},{"at":{"x":20,"y":-220},"notch":0},{"at":{"x":-226,"y":-70},"notch":0}],"band-on-tour":[{"at":{"x":-120,"y":50},"notch":0},{"at":{"x":220,"y":-126},"notch":0},{"at":{"x":300,"y":184},"notch":0},{"at":{"x":-18,"y":-310},"notch":0},{"at":{"x":-90,"y":-70},"notch":18},{"at":{"x":-36,"y":350},"notch":12}],"three-elbows":[{"at":{"x":-275,"y":9},"notch":15},{"at":{"x":295,"y":89},"notch":3},{"at":{"x":12,"y":316},"notch":9},{"at":{"x":64,"y":-231},"notch":0},{"at":{"x":338,"y":61},"notch":0},{"at":{"x":-318,"y":9},"notch":0}],"museum-loan":[{"at":{"x":-20,"y":-100},"notch":6},{"at":{"x":0,"y":-200},"notch":12},{"at":{"x":-40,"y":60},"notch":0},{"at":{"x":320,"y":-45},"notch":18},{"at":{"x":-130,"y":220},"notch":0},{"at":{"x":139,"y":250},"notch":0},{"at":{"x":-240,"y":-80},"notch":18}],"the-hedgehog":[{"at":{"x":37,"y":112},"notch":18},{"at":{"x":173,"y":-118},"notch":12},{"at":{"x":103,"y":172},"notch":18},{"at":{"x":-67,"y":-183},"notch":0},{"at":{"x":-187,"y":298},"notch":0},{"at":{"x":-233,"y":42},"notch":0},{"at":{"x":155,"y":-318},"notch":0},{"at":{"x":313,"y":1},"notch":6}],"closing-time":[{"at":{"x":-230,"y":-160},"notch":18},{"at":{"x":270,"y":120},"notch":6},{"at":{"x":-130,"y":240},"notch":0},{"at":{"x":40,"y":-68},"notch":18},{"at":{"x":-19,"y":400},"notch":12},{"at":{"x":230,"y":-260},"notch":0},{"at":{"x":-300,"y":-170},"notch":0},{"at":{"x":350,"y":140},"notch":0},{"at":{"x":-340,"y":210},"notch":0}]},"bests":{"three-drums":[{"at":{"x":177,"y":-88},"notch":0},{"at":{"x":-197,"y":-149},"notch":0},{"at":{"x":-75,"y":168},"notch":0}],"elbow-room":[{"at":{"x":-110,"y":40},"notch":12},{"at":{"x":-210,"y":140},"notch":0},{"at":{"x":270,"y":-60},"notch":0},{"at":{"x":-35,"y":-270},"notch":12}],"mind-the-nails":[{"at":{"x":132,"y":-119},"notch":15},{"at":{"x":-244,"y":-176},"notch":0},{"at":{"x":-94,"y":107},"notch":0},{"at":{"x":184,"y":126},"notch":9}],"the-runts":[{"at":{"x":178,"y":94},"notch":0},{"at":{"x":-177,"y":-94},"notch":0},{"at":{"x":-151,"y":284},"notch":0},{"at":{"x":152,"y":-284},"notch":0},{"at":{"x":97,"y":362},"notch":0},{"at":{"x":-102,"y":-374},"notch":0}],"spooning":[{"at":{"x":-17,"y":-81},"notch":8},{"at":{"x":121,"y":-1},"notch":20},{"at":{"x":-154,"y":302},"notch":0},{"at":{"x":52,"y":-41},"notch":0},{"at":{"x":-335,"y":175},"notch":0}],"the-cactus":[{"at":{"x":-7,"y":-154},"notch":15},{"at":{"x":-233,"y":30},"notch":0},{"at":{"x":264,"y":83},"notch":0},{"at":{"x":80,"y":281},"notch":0},{"at":{"x":0,"y":93},"notch":9},{"at":{"x":151,"y":-237},"notch":15}],"lumber-yard":[{"at":{"x":0,"y":100},"notch":0},{"at":{"x":31,"y":220},"notch":12},{"at":{"x":64,"y":-20},"notch":0},{"at":{"x":-11,"y":320},"notch":12},{"at":{"x":20,"y":-220},"notch":0},{"at":{"x":-226,"y":-70},"notch":0}],"band-on-tour":[{"at":{"x":-120,"y":50},"notch":0},{"at":{"x":220,"y":-126},"notch":0},{"at":{"x":300,"y":184},"notch":0},{"at":{"x":-18,"y":-310},"notch":0},{"at":{"x":-90,"y":-70},"notch":18},{"at":{"x":-36,"y":350},"notch":12}],"three-elbows":[{"at":{"x":-275,"y":9},"notch":15},{"at":{"x":295,"y":89},"notch":3},{"at":{"x":12,"y":316},"notch":9},{"at":{"x":64,"y":-231},"notch":0},{"at":{"x":338,"y":61},"notch":0},{"at":{"x":-318,"y":9},"notch":0}],"museum-loan":[{"at":{"x":-20,"y":-100},"notch":6},{"at":{"x":0,"y":-200},"notch":12},{"at":{"x":-40,"y":60},"notch":0},{"at":{"x":320,"y":-45},"notch":18},{"at":{"x":-130,"y":220},"notch":0},{"at":{"x":139,"y":250},"notch":0},{"at":{"x":-240,"y":-80},"notch":18}],"the-hedgehog":[{"at":{"x":37,"y":112},"notch":18},{"at":{"x":173,"y":-118},"notch":12},{"at":{"x":103,"y":172},"notch":18},{"at":{"x":-67,"y":-183},"notch":0},{"at":{"x":-187,"y":298},"notch":0},{"at":{"x":-233,"y":42},"notch":0},{"at":{"x":155,"y":-318},"notch":0},{"at":{"x":313,"y":1},"notch":6}],"closing-time":[{"at":{"x":-230,"y":-160},"notch":18},{"at":{"x":270,"y":120},"notch":6},{"at":{"x":-130,"y":240},"notch":0},{"at":{"x":40,"y":-68},"notch":18},{"at":{"x":-19,"y":400},"notch":12},{"at":{"x":230,"y":-260},"notch":0},{"at":{"x":-300,"y":-170},"notch":0},{"at":{"x":350,"y":140},"notch":0},{"at":{"x":-340,"y":210},"notch":0}]}}
