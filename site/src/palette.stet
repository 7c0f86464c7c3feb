// The colors that mean something. style.css has the same ones, for the page's labels.
import shading { Rgb, rgb }
import ./patch { Protein }

pub const min_d_color = rgb(0.01, 0.8, 0.62)
pub const min_e_color = rgb(1, 0.07, 0.24)
pub const gold = rgb(1, 0.62, 0.13)
pub const envelope = rgb(0.3, 0.42, 0.62)

pub fn color_of(protein: Protein) -> Rgb {
  if protein == :min_d { min_d_color } else { min_e_color }
}
