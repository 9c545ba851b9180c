// The choices of size, coat and dirtiness.
import ../rules/stops { Coat, Dirt, Dog, DogSize }

pub view Traits(dog: Dog, on.choose: Dog) {
  <Choices
    label="Size"
    options={DogSize.all}
    name={size => size.label}
    chosen={dog.size}
    on.choose={on.choose(Dog { ..dog, size: value })}
  />
  <Choices
    label="Coat"
    options={Coat.all}
    name={coat => coat.label}
    chosen={dog.coat}
    on.choose={on.choose(Dog { ..dog, coat: value })}
  />
  <Choices
    label="Dirtiness"
    options={Dirt.all}
    name={dirt => dirt.label}
    chosen={dog.dirt}
    on.choose={on.choose(Dog { ..dog, dirt: value })}
  />
}

view Choices<T: Key + Owned + Copy>(
  label: Str,
  options: [T],
  name: fn(T) -> Text,
  chosen: T,
  on.choose: T,
) {
  <div class="segmented" role="group" aria-label={label}>
    for i, option in options key i {
      <button type="button" aria-pressed={option == chosen} on.click={on.choose(option)}>
        {name(option)}
      </button>
    }
  </div>
}
