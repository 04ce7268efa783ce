// The patterns that a new server starts with. Each chart is written with a word for each round,
// from the neck down.
import ../share/chart { Chart }
import ../share/pattern { Pattern }

pub fn all() -> List<Pattern> { [alda(), attabladaros(), fjoll(), lauf(), snjor(), tigull()] }

fn alda() -> Pattern {
  picture = """
    ...... o..o.. ...... xxxxxx ###### ##ooo# #oo#o# #oo### oooo#o oooooo xxxxxx oooooo
    oo###o o##o#o o##ooo ####o# ###### xxxxxx ...... ..ooo. .oo.o. .oo... oooo.o oooooo
    ...... x..x..
    """

  Pattern {
    id: "alda",
    name: "Alda",
    description: "Breakers that roll round the shoulders, one after another.",
    chart: Chart.from_picture(picture),
  }
}

fn attabladaros() -> Pattern {
  picture = """
    ................ o...o...o...o... ................ xxxxxxxxxxxxxxxx o#o#o#o#o#o#o#o#
    oooooooooooooooo xoooo#ooooo#oooo ooooo##ooo##oooo ooooo###o###oooo oo###o##o##o###o
    ooo###o#o#o###oo xooo###oxo###ooo xxoooooxxxooooox xooo###oxo###ooo ooo###o#o#o###oo
    oo###o##o##o###o ooooo###o###oooo ooooo##ooo##oooo xoooo#ooooo#oooo oooooooooooooooo
    o#o#o#o#o#o#o#o# xxxxxxxxxxxxxxxx .xxx.xxx.xxx.xxx ..x...x...x...x. ................
    o...o...o...o...
    """

  Pattern {
    id: "attabladaros",
    name: "Áttablaðarós",
    description: "The eight-petaled rose, from the old Icelandic pattern books.",
    chart: Chart.from_picture(picture),
  }
}

fn fjoll() -> Pattern {
  picture = """
    ........ o.o.o.o. oooooooo oooo#ooo ooo###oo oo##x##o o##xxx## ##xxxxx# #xxxoxxx
    xxxoooxx xxooooox xooooooo oooooooo #o#o#o#o oooooooo ######## o####### oo#####o
    ooo###oo .ooo#ooo ..ooooo. ...ooo.. x...o... ....o... ........ x.......
    """

  Pattern {
    id: "fjoll",
    name: "Fjöll",
    description: "Two ranges of mountains, with snow on the peaks.",
    chart: Chart.from_picture(picture),
  }
}

fn lauf() -> Pattern {
  picture = """
    .......... oooooooooo x#x#x#x#x# oooooooooo .......... x....o.... ....ooo... ...oo#oo..
    x.oo.#.oo. ..o.o#o.o. ...oo#oo.. x.oo.#.oo. .oo.o#o.oo .o.oo#oo.o ..ooo#ooo. x.ooo#ooo.
    x..oo#oo.. xx..o#o..x xxx..o..xx xxx..o..xx xx.......x x......... x......... .....#....
    ....###... .....#....
    """

  Pattern {
    id: "lauf",
    name: "Lauf",
    description: "Birch leaves that hang from the neck on long stems.",
    chart: Chart.from_picture(picture),
  }
}

fn snjor() -> Pattern {
  picture = """
    oooo #o#o oooo xxxx oxxx xxxx xxox xxxx #### o### oo#o o### #### ##o# #ooo ##o# ####
    .#.# .... o... .... ..o. .... o... .... ..o.
    """

  Pattern {
    id: "snjor",
    name: "Snjór",
    description: "A first fall of snow. Its narrow repeat comes close to almost any size.",
    chart: Chart.from_picture(picture),
  }
}

fn tigull() -> Pattern {
  picture = """
    ............ o.o.o.o.o.o. ############ oooooooooooo #ooooo#ooooo ooooo###oooo
    xooo##x##ooo xxo##xxx##ox xo##xxoxx##o o##xxoooxx## ##xxoo#ooxx# o##xxoooxx##
    xo##xxoxx##o xxo##xxx##ox xooo##x##ooo ooooo###oooo #ooooo#ooooo oooooooooooo
    ############ .########### ..###ooo###. o..##ooo##.. oo..##o##..o o....###....
    ......#..... ......#.....
    """

  Pattern {
    id: "tigull",
    name: "Tígull",
    description: "A bold band of diamonds, set one inside another.",
    chart: Chart.from_picture(picture),
  }
}
