{"name":"Saebit Church","desk":{"delay_step":500,"longest_delay":200000,"level_step":5},"rule":{"gap":30000,"margin":100},"room":{"depth":3000,"width":1300},"pulpit":{"place":{"x":200,"y":650,"angle":0},"voice":680},"speakers":[{"id":1,"name":"Front left","place":{"x":200,"y":216,"angle":10},"height":300,"spread":90,"strength":860,"has_delay":true,"output":""},{"id":2,"name":"Front right","place":{"x":200,"y":1084,"angle":-10},"height":300,"spread":90,"strength":860,"has_delay":true,"output":""},{"id":3,"name":"Middle left","place":{"x":1150,"y":60,"angle":35},"height":300,"spread":90,"strength":820,"has_delay":true,"output":""},{"id":4,"name":"Middle right","place":{"x":1150,"y":1240,"angle":-35},"height":300,"spread":90,"strength":820,"has_delay":true,"output":""},{"id":5,"name":"Rear left","place":{"x":1950,"y":60,"angle":35},"height":300,"spread":90,"strength":820,"has_delay":true,"output":""},{"id":6,"name":"Rear right","place":{"x":1950,"y":1240,"angle":-35},"height":300,"spread":90,"strength":820,"has_delay":true,"output":""}],"pews":[{"id":1,"name":"1A","place":{"x":600,"y":398,"angle":0},"seats":7},{"id":2,"name":"1B","place":{"x":600,"y":902,"angle":0},"seats":7},{"id":3,"name":"2A","place":{"x":700,"y":398,"angle":0},"seats":7},{"id":4,"name":"2B","place":{"x":700,"y":902,"angle":0},"seats":7},{"id":5,"name":"3A","place":{"x":800,"y":398,"angle":0},"seats":7},{"id":6,"name":"3B","place":{"x":800,"y":902,"angle":0},"seats":7},{"id":7,"name":"4A","place":{"x":900,"y":398,"angle":0},"seats":7},{"id":8,"name":"4B","place":{"x":900,"y":902,"angle":0},"seats":7},{"id":9,"name":"5A","place":{"x":1000,"y":398,"angle":0},"seats":7},{"id":10,"name":"5B","place":{"x":1000,"y":902,"angle":0},"seats":7},{"id":11,"name":"6A","place":{"x":1100,"y":398,"angle":0},"seats":7},{"id":12,"name":"6B","place":{"x":1100,"y":902,"angle":0},"seats":7},{"id":13,"name":"7A","place":{"x":1200,"y":398,"angle":0},"seats":7},{"id":14,"name":"7B","place":{"x":1200,"y":902,"angle":0},"seats":7},{"id":15,"name":"8A","place":{"x":1300,"y":398,"angle":0},"seats":7},{"id":16,"name":"8B","place":{"x":1300,"y":902,"angle":0},"seats":7},{"id":17,"name":"9A","place":{"x":1400,"y":398,"angle":0},"seats":7},{"id":18,"name":"9B","place":{"x":1400,"y":902,"angle":0},"seats":7},{"id":19,"name":"10A","place":{"x":1500,"y":398,"angle":0},"seats":7},{"id":20,"name":"10B","place":{"x":1500,"y":902,"angle":0},"seats":7},{"id":21,"name":"11A","place":{"x":1600,"y":398,"angle":0},"seats":7},{"id":22,"name":"11B","place":{"x":1600,"y":902,"angle":0},"seats":7},{"id":23,"name":"12A","place":{"x":1700,"y":398,"angle":0},"seats":7},{"id":24,"name":"12B","place":{"x":1700,"y":902,"angle":0},"seats":7},{"id":25,"name":"13A","place":{"x":1800,"y":398,"angle":0},"seats":7},{"id":26,"name":"13B","place":{"x":1800,"y":902,"angle":0},"seats":7},{"id":27,"name":"14A","place":{"x":1900,"y":398,"angle":0},"seats":7},{"id":28,"name":"14B","place":{"x":1900,"y":902,"angle":0},"seats":7},{"id":29,"name":"15A","place":{"x":2000,"y":398,"angle":0},"seats":7},{"id":30,"name":"15B","place":{"x":2000,"y":902,"angle":0},"seats":7},{"id":31,"name":"16A","place":{"x":2100,"y":398,"angle":0},"seats":7},{"id":32,"name":"16B","place":{"x":2100,"y":902,"angle":0},"seats":7},{"id":33,"name":"17A","place":{"x":2200,"y":398,"angle":0},"seats":7},{"id":34,"name":"17B","place":{"x":2200,"y":902,"angle":0},"seats":7},{"id":35,"name":"18A","place":{"x":2300,"y":398,"angle":0},"seats":7},{"id":36,"name":"18B","place":{"x":2300,"y":902,"angle":0},"seats":7},{"id":37,"name":"19A","place":{"x":2400,"y":398,"angle":0},"seats":7},{"id":38,"name":"19B","place":{"x":2400,"y":902,"angle":0},"seats":7},{"id":39,"name":"20A","place":{"x":2500,"y":398,"angle":0},"seats":7},{"id":40,"name":"20B","place":{"x":2500,"y":902,"angle":0},"seats":7},{"id":41,"name":"21A","place":{"x":2600,"y":398,"angle":0},"seats":7},{"id":42,"name":"21B","place":{"x":2600,"y":902,"angle":0},"seats":7},{"id":43,"name":"22A","place":{"x":2700,"y":398,"angle":0},"seats":7},{"id":44,"name":"22B","place":{"x":2700,"y":902,"angle":0},"seats":7},{"id":45,"name":"23A","place":{"x":2800,"y":398,"angle":0},"seats":7},{"id":46,"name":"23B","place":{"x":2800,"y":902,"angle":0},"seats":7}],"services":[{"id":1,"name":"Sunday worship","target":680,"air":20,"speakers_off":[],"pews_empty":[]},{"id":2,"name":"Dawn prayer","target":620,"air":14,"speakers_off":[3,4,5,6],"pews_empty":[11,12,13,14,15,16,17,18,19,20,21,22,23,24,25,26,27,28,29,30,31,32,33,34,35,36,37,38,39,40,41,42,43,44,45,46]}]}
