{"attempts":[
["lighthouse",{"frame":"first","box":{"sheets_left":2,"strips_left":4,"bench":"clear","prints":[{"paper":{"cut":"sheet","exposures":[{"aperture":"f8","filter":"grade_2","seconds":14,"card":{"side":"left","reach":0,"is_raised":false}}]},"bath":60}],"is_paused":false},"earlier_stars":0}],
["woods",{"frame":"first","box":{"sheets_left":2,"strips_left":4,"bench":"clear","prints":[{"paper":{"cut":"sheet","exposures":[{"aperture":"f11","filter":"grade_4","seconds":12,"card":{"side":"left","reach":0,"is_raised":false}}]},"bath":60}],"is_paused":false},"earlier_stars":0}],
["pears",{"frame":"first","box":{"sheets_left":2,"strips_left":4,"bench":"clear","prints":[{"paper":{"cut":"sheet","exposures":[{"aperture":"f5_6","filter":"grade_0","seconds":18,"card":{"side":"left","reach":0,"is_raised":false}}]},"bath":60}],"is_paused":false},"earlier_stars":0}],
["lake",{"frame":"first","box":{"sheets_left":1,"strips_left":4,"bench":{"easel":{"cut":"sheet","exposures":[{"aperture":"f8","filter":"grade_3","seconds":10,"card":{"side":"top","reach":5,"is_raised":false}}]}},"prints":[{"paper":{"cut":"sheet","exposures":[{"aperture":"f8","filter":"grade_3","seconds":10,"card":{"side":"left","reach":0,"is_raised":false}},{"aperture":"f8","filter":"grade_3","seconds":10,"card":{"side":"bottom","reach":12,"is_raised":true}}]},"bath":60}],"is_paused":false},"earlier_stars":0}]
]}
