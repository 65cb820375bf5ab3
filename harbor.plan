# Harbor festival
separation 50
spectators lawn -600,-350 0,-400 600,-350
crowd lawn -600,-350 0,-400 600,-350 600,-900 -600,-900
building boathouse 420,100 480,100 480,160 420,160
rack A1 at 0,0 caliber 3 bearing 0 angle 10
rack A2 at 200,0 caliber 3 bearing 60 angle 10
rack B1 at -100,0 caliber 6 bearing 0 angle 18
