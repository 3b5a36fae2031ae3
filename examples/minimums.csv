project,Chat app,2
project,Game,4,3
project,Maps,4,3
student,Ann,Chat app,Game
student,Bo,Chat app,Game
student,Cy,Chat app,Maps
student,Dee,Game,Maps
student,Eli,Maps,Game
student,Fay,Maps
