project,Chat app,1
project,Game,2
project,Weather,2
student,Ann,Chat app,Game,Weather
student,Bo,Chat app,Game,Weather
student,Cy,Chat app,Weather
student,Dee,Game,Chat app
student,Eli,Game,Weather
