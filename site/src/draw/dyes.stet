// The few dyes that the whole cloth is printed in.
import ../life/patterns { Colorway }

pub const ink = "#0e1440"
pub const indigo = "#1a2870"
pub const blue = "#2c55b2"
pub const sky = "#93b7e6"
pub const cream = "#f8edd3"
pub const gold = "#f7bb3c"
pub const bullion = "#ffd92e"
pub const orange = "#f07a18"
pub const rust = "#bd3d18"
pub const green = "#1c7f6a"
pub const brown = "#7b421f"
pub const lamplight = "#fff3c4"
pub const scarlet = "#ff3355"

pub const chalk_white = "#fbfbff"
pub const chalk_blue = "#5fe0ff"
pub const chalk_pink = "#ffb3c0"
pub const chalk_green = "#6dffb0"

pub fn shadow(opacity: F64) -> Text { "rgb(8 6 36 / {opacity.round_to(3)})" }

// A room's wall and the quiet tone of its wallpaper, and then its clothes and their bold motif.
pub data Dyes { wall: Literal, tone: Literal, ground: Literal, figure: Literal }

pub fn dyes_of(colorway: Colorway) -> Dyes {
  match colorway {
    :indigo => Dyes { wall: "#f6e7c6", tone: "#eec789", ground: "#1f3188", figure: "#f7bb3c" }
    :orange => Dyes { wall: "#1a2870", tone: "#2f469c", ground: "#f07a18", figure: "#fff4dc" }
    :blue => Dyes { wall: "#ef7b1a", tone: "#f7a43e", ground: "#2f62cc", figure: "#fff4dc" }
    :gold => Dyes { wall: "#27499f", tone: "#4169bf", ground: "#f7bb3c", figure: "#1a2870" }
    :green => Dyes { wall: "#f6ad35", tone: "#e88c1e", ground: "#177a66", figure: "#fff4dc" }
    :rust => Dyes { wall: "#18215c", tone: "#313c8c", ground: "#cf431a", figure: "#ffd66b" }
  }
}
