// Cuts the glass for a commuter in their Songkran clothes. The feet are at the origin, and the top
// of the head is 300 above it. A name seeds its own look, so it's the same in every window, and
// nothing is guessed from what the name means.
import fnv
import random
import unicode
import ./glass { Tint, tint }
import ./shapes { Point, circle, limb, petal, point }

// A fine cut is an ornament, with thinner lead.
pub data Cut { outline: Text, shade: Tint, is_fine: Bool = false }

type Outfit =
  | flowered_shirt  // the holiday's own uniform
  | sabai           // a shawl over one shoulder, with a pha sin, the woven tube skirt
  | mo_hom          // a farmer's shirt, with a checked pha khao ma at the waist
  | chong_kraben    // wrapped breeches, with a buttoned jacket

type Hair = cropped | bun | long | parted

type Pose = wai | water_bowl | waving | shoulder_bag

const skins: List<Tint> = [
  tint(0.83, 0.07, 65),
  tint(0.76, 0.09, 60),
  tint(0.68, 0.1, 56),
  tint(0.6, 0.09, 52),
]

const black_hair = tint(0.3, 0.03, 290)

const hair_shades: List<Tint> = [
  black_hair,
  black_hair,
  tint(0.38, 0.06, 45),
  tint(0.66, 0.01, 280),
]

const silver = tint(0.84, 0.02, 250)

fn cut(outline: Str, shade: Tint) -> Cut { Cut { outline, shade } }

fn fine(outline: Str, shade: Tint) -> Cut { Cut { outline, shade, is_fine: true } }

fn on_side(side: F64, x: F64, y: F64) -> Point { point(side * x, y) }

const sides: [F64; 2] = [-1, 1]

// Returns the pieces from back to front. `cloth` is the color of this commuter's ribbon.
pub fn dress(name: Str, cloth: Tint) -> List<Cut> {
  var rng = random.new(fnv.hash_64(unicode.name_key(name)))
  outfit = Outfit.all[rng.below(Outfit.all.size)]
  hair = Hair.all[rng.below(Hair.all.size)]
  pose = Pose.all[rng.below(Pose.all.size)]
  skin = skins[rng.below(skins.size)]
  hair_shade = hair_shades[rng.below(hair_shades.size)]

  hair_behind(hair, hair_shade)
    + legs(skin)
    + lower_garment(outfit, cloth)
    + [cut("M-9-250H9V-228L0-212-9-228Z", skin)]
    + upper_garment(outfit, cloth)
    + arms(pose, cloth, skin)
    + head(hair, hair_shade, skin)
}

fn legs(skin: Tint) -> List<Cut> {
  sides.flat_map(side => [
    cut(limb(on_side(side, 16, -80), on_side(side, 14, -12), 16), skin),
    cut(petal(on_side(side, 5, -7), on_side(side, 37, -4), 19), tint(0.5, 0.09, 50)),
  ])
}

fn lower_garment(outfit: Outfit, cloth: Tint) -> List<Cut> {
  deep = Tint { ..cloth.lighter(-0.13), hue: cloth.hue - 22 }
  match outfit {
    :flowered_shirt => [
      cut("M-31-145H0V-110L-4-58H-32Z", deep),
      cut("M31-145H0V-110L4-58H32Z", deep.lighter(0.05)),
    ]
    :mo_hom => [
      cut("M-31-145H0V-105L-3-26H-31Z", deep),
      cut("M31-145H0V-105L3-26H31Z", deep.lighter(0.05)),
    ]
    :chong_kraben => [
      cut("M-29-150H0V-85L-6-52H-27C-46-80-42-120-29-150Z", deep),
      cut("M29-150H0V-85L6-52H27C42-80 42-120 29-150Z", deep.lighter(0.05)),
      fine("M-34-138H34L36-127H-36Z", glass.gold),
      fine("M14-127H25L29-92 21-82 14-92Z", glass.gold),
    ]
    :sabai => [
      cut("M-28-152H8V-50H-31Q-38-110-28-152Z", deep),
      cut("M28-152H8V-50H31Q38-110 28-152Z", deep.lighter(0.06)),
      cut("M-31-50H31L30-22H-30Z", glass.gold),
      fine(
        "M-28-36l7-10 7 10 7-10 7 10 7-10 7 10 7-10 7 10-7 10-7-10-7 10-7-10-7 10-7-10-7 10Z",
        cloth,
      ),
    ]
  }
}

fn upper_garment(outfit: Outfit, cloth: Tint) -> List<Cut> {
  shirt = [
    cut("M-10-236L-35-227Q-28-180-33-136H0V-216Z", cloth),
    cut("M10-236L35-227Q28-180 33-136H0V-216Z", cloth.lighter(0.05)),
  ]
  shirt + match outfit {
    :flowered_shirt => [
      point(-18, -205),
      point(17, -196),
      point(-15, -174),
      point(18, -153),
      point(-17, -148),
    ].flat_map(center => [
      fine(shapes.flower(center, 12, 5, center.y), glass.ivory),
      fine(circle(center, 3.5), glass.amber),
    ])
    :sabai => [
      // The shawl contrasts with the rest, or a yellow outfit could be taken for a monk's robe.
      cut("M12-237L36-227Q20-175-31-148L-31-186Q0-200 12-237Z", tint(0.85, 0.1, cloth.hue + 150)),
      fine("M-32-143H32V-133H-32Z", glass.gold),
      fine(shapes.flower(point(0, -138), 12, 4), glass.gold),
    ]
    :mo_hom => List.filled_by(16, at => {
      // Two rows of checks go round the waist, and the end hangs down.
      (column, row) = if at < 12 { (at / 2, at % 2) } else { (4, at - 10) }
      (x, y) = (F64(column * 11 - 33), F64(row * 11 - 150))
      fine(
        shapes.box(x, y, x + 11, y + 11),
        if (column + row) % 2 == 0 { glass.ivory } else { glass.ruby },
      )
    })
    :chong_kraben =>
      List.filled_by(5, at => fine(circle(point(0, F64(at * 16 - 210)), 4), glass.gold))
  }
}

fn arms(pose: Pose, cloth: Tint, skin: Tint) -> List<Cut> {
  (left_hand, right_hand) = match pose {
    :wai => (point(-6, -192), point(6, -192))
    :water_bowl => (point(-20, -158), point(20, -158))
    :waving => (point(-44, -128), point(47, -236))
    :shoulder_bag => (point(-44, -128), point(20, -196))
  }

  limbs = [(sides[0], left_hand), (sides[1], right_hand)].flat_map(((side, hand)) => [
    cut(limb(on_side(side, 35, -218), on_side(side, 43, -180), 21), cloth.lighter(-0.04)),
    cut(limb(on_side(side, 44, -175), hand, 14), skin),
  ])
  limbs + match pose {
    :wai => [cut("M0-186Q-16-190 0-226Z", skin), cut("M0-186Q16-190 0-226Z", skin)]
    :water_bowl => [
      cut("M-25-178Q-24-150-10-149H10Q24-150 25-178Z", silver),
      fine("M-25-178Q0-190 25-178Q0-169-25-178Z", glass.aqua),
      fine(shapes.flower(point(0, -161), 8, 4), glass.ivory),
    ]
    :waving => [cut("M41-230L32-243Q34-249 40-243V-256Q48-265 55-255V-238L53-230Z", skin)]
    :shoulder_bag => [
      fine("M20-233L27-230-26-134-33-137Z", glass.amber),
      cut("M-42-138H-8L-6-98H-44Z", glass.amber),
      fine("M-43-123H-7V-113H-43Z", glass.ruby),
    ]
  }
}

fn hair_behind(hair: Hair, shade: Tint) -> List<Cut> {
  match hair {
    :long => [cut("M-27-280Q-37-245-33-218H33Q37-245 27-280Z", shade)]
    :bun => [cut(circle(point(0, -306), 13), shade)]
    :cropped | :parted => []
  }
}

fn head(hair: Hair, shade: Tint, skin: Tint) -> List<Cut> {
  dome = "M-27-268C-34-312 34-312 27-268"
  hairline = match hair {
    :cropped => "L21-284Q0-290-21-284Z"
    :parted => "Q22-280 14-288Q0-278-27-268Z"
    :bun | :long => "Q10-278 0-291Q-10-278-27-268Z"
  }

  blossom = [fine(shapes.flower(point(24, -286), 12, 5), glass.ivory)]
  [cut("M-25-272C-25-305 25-305 25-272C25-228-25-228-25-272Z", skin), cut(dome + hairline, shade)]
    + if hair is :bun | :long { blossom } else { [] }
}
