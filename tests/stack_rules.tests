// The rules that must hold of any stack, to a float's last digit.
import composite {
  Channel, Layer, Mode, Operator, Paint, Premultiplied, Straight, flatten, flatten_straight,
}
import random { Rng }
import ./helpers/channels { Deep, Drawn, Faint, Normalised, Steps, UpTo, Vast, Video }
import ./helpers/drawing {
  any_channel, any_clipped, any_colour, any_layer, any_layers, any_mode, any_straight, any_strength,
}
import ./helpers/offsets { Cryostat, Divided, Lung, Signed }

type Unwanted = hidden | clipped

// Takes those layers out, at every depth.
fn without<C: Channel>(layers: [Layer<C>], unwanted: Unwanted) -> List<Layer<C>> {
  var kept = layers.filter(layer => unwanted is :clipped or min(layer.opacity, layer.mask) > C.zero)
  for edit layer in kept {
    match edit layer.content {
      :pass_through(inner) => inner = without(inner, unwanted)
      :source(source) => {
        source.clipped.retain(each => unwanted is :hidden and min(each.opacity, each.mask) > C.zero)
        for edit clip in source.clipped { clip.paint = paint_without(clip.paint, unwanted) }
        source.paint = paint_without(source.paint, unwanted)
      }
    }
  }

  kept
}

fn paint_without<C: Channel>(paint: Paint<C>, unwanted: Unwanted) -> Paint<C> {
  if paint is :isolated(layers) { :isolated(without(layers, unwanted)) } else { paint }
}

// Gives this operator to each layer that acts on the backdrop.
fn laid_by<C: Channel>(layers: [Layer<C>], operator: Operator) -> List<Layer<C>> {
  var changed = copy layers
  for edit layer in changed {
    match edit layer.content {
      :pass_through(inner) => inner = laid_by(inner, operator)
      :source(source) => source.operator = operator
    }
  }

  changed
}

fn expect_same<C: Channel>(one: [Layer<C>], other: [Layer<C>], backdrop: Premultiplied<C>) {
  expect flatten(one, backdrop) == flatten(other, backdrop)
  expect flatten_straight(one, backdrop) == flatten_straight(other, backdrop)
}

fn expect_hidden_layers_do_nothing<C: Drawn>(edit rng: Rng) {
  var layers = any_layers<C>(edit rng)
  layers.insert(rng.below(layers.size + 1), Layer { ..any_layer<C>(edit rng, 1), opacity: C.zero })
  layers.insert(rng.below(layers.size + 1), Layer { ..any_layer<C>(edit rng, 1), mask: C.zero })
  expect_same(layers, without(layers, :hidden), any_colour<C>(edit rng))
}

fn expect_transparent_layers_do_nothing<C: Drawn>(edit rng: Rng) {
  (layers, backdrop) = (any_layers<C>(edit rng), any_colour<C>(edit rng))
  paint = Paint.straight(Straight { ..any_straight<C>(edit rng), alpha: C.zero })
  (opacity, mask) = (any_strength<C>(edit rng), any_strength<C>(edit rng))
  (mode, clipped) = (any_mode(edit rng), [any_clipped<C>(edit rng, 1)].list())
  clear = Operator.all
    .filter(operator => not operator.is_masking())
    .map(operator => Layer(paint, opacity, mask, mode, operator, clipped))
  expect flatten(clear, backdrop) == backdrop
  expect_same(layers + [Layer.pass_through(clear, opacity)], layers, backdrop)
}

fn expect_clipping_keeps_alpha<C: Drawn>(edit rng: Rng) {
  (layers, backdrop) = (any_layers<C>(edit rng), any_colour<C>(edit rng))
  alpha = flatten(without(layers, :clipped), backdrop).alpha
  expect flatten(layers, backdrop).alpha == alpha
  expect flatten_straight(layers, backdrop).alpha == alpha
}

fn expect_exact_alphas<C: Drawn>(edit rng: Rng) {
  (lower, upper) = (any_layers<C>(edit rng), any_layers<C>(edit rng))
  backdrop = any_colour<C>(edit rng)
  tints = laid_by(upper, :source_atop)
  expect flatten(tints, backdrop).alpha == backdrop.alpha
  expect flatten(lower + tints, backdrop).alpha == flatten(lower, backdrop).alpha

  paper = Straight { ..any_straight<C>(edit rng), alpha: C.full }
  for operator in [Operator.source_over, :destination_over, :plus] {
    expect flatten(laid_by(upper, operator), paper.premultiplied()).alpha == C.full
    expect flatten([Layer<C>(:straight(paper), operator: operator)], backdrop).alpha == C.full
  }

  paint = any_straight<C>(edit rng)
  for operator in [Operator.source, :destination_atop] {
    top = Layer<C>(:straight(paint), mode: any_mode(edit rng), operator: operator)
    expect flatten(lower + [top], backdrop).alpha == paint.alpha
  }
}

// In difference and exclusion, white on white is black.
fn expect_white_and_black_stay<C: Drawn>(edit rng: Rng) {
  modes = Mode.all.filter(mode => mode is not :difference | :exclusion)
  paints =
    List.filled_by(8, _ => Straight { ..any_straight<C>(edit rng), red: C.full, green: C.zero })
  layers = paints[1..].map(paint => {
    operator = Operator.all[rng.below(Operator.all.size)]
    Layer<C>(
      :straight(paint),
      any_channel<C>(edit rng),
      C.full,
      modes[rng.below(modes.size)],
      operator,
    )
  })

  colour = flatten(layers, paints[0].premultiplied())
  expect colour.red == colour.alpha and colour.green == C.zero
}

fn expect_rules<C: Drawn>(edit rng: Rng) {
  expect_hidden_layers_do_nothing<C>(edit rng)
  expect_transparent_layers_do_nothing<C>(edit rng)
  expect_clipping_keeps_alpha<C>(edit rng)
  expect_exact_alphas<C>(edit rng)
  expect_white_and_black_stay<C>(edit rng)
}

test "a stack of a supplied channel keeps the rules" (seed: u64) {
  var rng = random.new(seed)
  expect_rules<u8>(edit rng)
  expect_rules<u16>(edit rng)
  expect_rules<F32>(edit rng)
  expect_rules<F64>(edit rng)
}

test "a stack of a user's channel keeps the rules" (seed: u64) {
  var rng = random.new(seed)
  expect_rules<Steps<4>>(edit rng)
  expect_rules<Video>(edit rng)
  expect_rules<Deep>(edit rng)
  expect_rules<UpTo<100>>(edit rng)
  expect_rules<Normalised>(edit rng)
}

test "a stack of floats of any size keeps the rules" (seed: u64) {
  var rng = random.new(seed)
  expect_rules<Faint>(edit rng)
  expect_rules<Vast>(edit rng)
}

test "a stack of floats whose zero isn't 0 keeps the rules" (seed: u64) {
  var rng = random.new(seed)
  expect_rules<Signed>(edit rng)
  expect_rules<Divided<Lung>>(edit rng)
  expect_rules<Cryostat>(edit rng)
}
