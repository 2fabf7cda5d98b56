{"games":{
"note-9999":[{"punch":{"x":1,"y":1}},{"fold":{"toward":"up_right","line":-1}},{"fold":{"toward":"up_left","line":-13}},"check",{"cut":{"spot":{"x":13,"y":11},"die":"rising"}},{"cut":{"spot":{"x":11,"y":11},"die":"falling"}},{"cut":{"spot":{"x":13,"y":9},"die":"round"}},{"cut":{"spot":{"x":11,"y":9},"die":"round"}},{"cut":{"spot":{"x":13,"y":7},"die":"upright"}},{"cut":{"spot":{"x":11,"y":7},"die":"upright"}},{"cut":{"spot":{"x":15,"y":9},"die":"rising"}},{"cut":{"spot":{"x":9,"y":9},"die":"falling"}},{"cut":{"spot":{"x":11,"y":5},"die":"falling"}},{"cut":{"spot":{"x":13,"y":5},"die":"rising"}},"hand_in"],
"letter-1":[{"punch":{"x":1,"y":1}},{"fold":{"toward":"up_left","line":-20}},{"fold":{"toward":"right","line":6}},{"fold":{"toward":"up","line":-7}},"check",{"cut":{"spot":{"x":13,"y":13},"die":"round"}},{"cut":{"spot":{"x":13,"y":11},"die":"rising"}},{"cut":{"spot":{"x":15,"y":13},"die":"rising"}},{"cut":{"spot":{"x":13,"y":7},"die":"upright"}},{"cut":{"spot":{"x":19,"y":13},"die":"level"}},{"cut":{"spot":{"x":17,"y":13},"die":"round"}},{"cut":{"spot":{"x":13,"y":9},"die":"round"}},{"cut":{"spot":{"x":17,"y":9},"die":"rising"}},{"cut":{"spot":{"x":21,"y":5},"die":"rising"}},{"cut":{"spot":{"x":21,"y":13},"die":"upright"}},{"cut":{"spot":{"x":13,"y":5},"die":"level"}},"hand_in"],
"letter-126":[{"punch":{"x":1,"y":1}},{"fold":{"toward":"down_right","line":12}},{"fold":{"toward":"down","line":3}},{"fold":{"toward":"up_right","line":-2}},"check",{"cut":{"spot":{"x":13,"y":13},"die":"rising"}},{"cut":{"spot":{"x":13,"y":15},"die":"falling"}},{"cut":{"spot":{"x":15,"y":11},"die":"level"}},{"cut":{"spot":{"x":15,"y":17},"die":"level"}},{"cut":{"spot":{"x":15,"y":15},"die":"level"}},{"cut":{"spot":{"x":15,"y":13},"die":"level"}},{"cut":{"spot":{"x":19,"y":15},"die":"level"}},{"cut":{"spot":{"x":19,"y":13},"die":"level"}},{"cut":{"spot":{"x":17,"y":15},"die":"falling"}},{"cut":{"spot":{"x":17,"y":13},"die":"rising"}},"hand_in"],
"parcel-2":[{"punch":{"x":1,"y":1}},{"fold":{"toward":"up","line":-7}},{"fold":{"toward":"right","line":6}},{"fold":{"toward":"down_left","line":-8}},"check",{"cut":{"spot":{"x":13,"y":13},"die":"rising"}},{"cut":{"spot":{"x":17,"y":9},"die":"round"}},{"cut":{"spot":{"x":15,"y":13},"die":"rising"}},{"cut":{"spot":{"x":13,"y":11},"die":"rising"}},{"cut":{"spot":{"x":15,"y":11},"die":"rising"}},{"cut":{"spot":{"x":13,"y":9},"die":"upright"}},{"cut":{"spot":{"x":17,"y":13},"die":"level"}},{"cut":{"spot":{"x":21,"y":13},"die":"level"}},{"cut":{"spot":{"x":13,"y":5},"die":"upright"}},{"cut":{"spot":{"x":19,"y":13},"die":"level"}},{"cut":{"spot":{"x":13,"y":7},"die":"upright"}},"hand_in"],
"parcel-9999":[{"punch":{"x":1,"y":1}},{"fold":{"toward":"down_left","line":-2}},{"fold":{"toward":"up","line":-11}},{"fold":{"toward":"down","line":2}},{"fold":{"toward":"down_right","line":12}},"check",{"cut":{"spot":{"x":15,"y":15},"die":"round"}},{"cut":{"spot":{"x":13,"y":15},"die":"round"}},{"cut":{"spot":{"x":13,"y":13},"die":"falling"}},{"cut":{"spot":{"x":15,"y":13},"die":"rising"}},{"cut":{"spot":{"x":13,"y":19},"die":"upright"}},{"cut":{"spot":{"x":15,"y":19},"die":"upright"}},{"cut":{"spot":{"x":11,"y":15},"die":"rising"}},{"cut":{"spot":{"x":17,"y":15},"die":"falling"}},{"cut":{"spot":{"x":15,"y":17},"die":"star"}},{"cut":{"spot":{"x":13,"y":17},"die":"star"}},"hand_in"],
"riddle-2":[{"punch":{"x":1,"y":1}},{"fold":{"toward":"down","line":6}},{"fold":{"toward":"up","line":-11}},{"fold":{"toward":"up_right","line":-1}},{"fold":{"toward":"up","line":-6}},{"fold":{"toward":"down_left","line":-8}},"check",{"cut":{"spot":{"x":13,"y":11},"die":"rising"}},{"cut":{"spot":{"x":11,"y":9},"die":"rising"}},{"cut":{"spot":{"x":15,"y":11},"die":"round"}},{"cut":{"spot":{"x":11,"y":7},"die":"round"}},{"cut":{"spot":{"x":11,"y":5},"die":"upright"}},{"cut":{"spot":{"x":17,"y":11},"die":"level"}},{"cut":{"spot":{"x":15,"y":9},"die":"rising"}},{"cut":{"spot":{"x":13,"y":7},"die":"rising"}},{"cut":{"spot":{"x":15,"y":5},"die":"round"}},{"cut":{"spot":{"x":17,"y":7},"die":"round"}},"hand_in"],
"riddle-211":[{"punch":{"x":1,"y":1}},{"fold":{"toward":"up_left","line":-13}},{"fold":{"toward":"up_right","line":-1}},{"fold":{"toward":"down","line":4}},"check",{"cut":{"spot":{"x":11,"y":9},"die":"upright"}},{"cut":{"spot":{"x":13,"y":9},"die":"upright"}},{"cut":{"spot":{"x":11,"y":11},"die":"upright"}},{"cut":{"spot":{"x":13,"y":11},"die":"upright"}},{"cut":{"spot":{"x":9,"y":9},"die":"level"}},{"cut":{"spot":{"x":15,"y":9},"die":"level"}},{"cut":{"spot":{"x":19,"y":11},"die":"falling"}},{"cut":{"spot":{"x":5,"y":11},"die":"rising"}},"hand_in"]
},"visited":[]}
