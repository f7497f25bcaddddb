// Tests that a copied event or item never changes, and that no memory outlives the last copy. A
// random game keeps, copies and drops them in every way that it can, while its homes come and go.
// All memory is counted, and wiped as it's freed, so a stale pointer can't pass by luck.

#include <algorithm>
#include <cstddef>
#include <cstring>
#include <functional>
#include <random>

#include "check.hpp"
#include "first_flat.hpp"

namespace {

std::size_t blocks_in_use = 0;

struct alignas(std::max_align_t) Header {
  std::size_t size;
};

[[gnu::noinline]] void *allocate(std::size_t size) {
  auto header = static_cast<Header *>(std::calloc(1, sizeof(Header) + size));
  CHECK(header != nullptr);
  header->size = size;
  ++blocks_in_use;
  return header + 1;
}

[[gnu::noinline]] void release(void *block) {
  if (!block) return;
  auto header = static_cast<Header *>(block) - 1;
  std::fill_n(static_cast<volatile char *>(block), header->size, '?');
  --blocks_in_use;
  std::free(header);
}

void *resize(void *block, std::size_t size) {
  void *resized = allocate(size);
  if (block) std::memcpy(resized, block, std::min(size, (static_cast<Header *>(block) - 1)->size));
  release(block);
  return resized;
}

}  // namespace

void *operator new(std::size_t size) { return allocate(size); }
void operator delete(void *block) noexcept { release(block); }
void operator delete(void *block, std::size_t) noexcept { release(block); }

namespace {

using housemates::Event, housemates::Item, housemates::view;

std::string describe(const housemates_Item &item) {
  return std::to_string(item.id) + " " + std::string(view(item.name));
}

// Any first flat can explain another's events.
std::string describe(const Event &event) {
  std::string sentence = FirstFlat().home.explain(event);
  const housemates_Action &in_c = static_cast<const housemates_Event &>(event).action;
  if (in_c.kind == housemates_Action_put_down) sentence += describe(in_c.put_down);
  return sentence;
}

// Some copies, each with what its original was like.
template <class T>
struct Queue {
  std::vector<T> copies;
  std::vector<std::string> originals;

  void keep(const T &value) {
    originals.push_back(describe(value));
    copies.push_back(value);
  }

  void shuffle(std::mt19937 &random) {
    if (copies.empty()) return;
    std::size_t to = random() % copies.size(), from = random() % copies.size();
    switch (random() % 4) {
      case 0:
        copies[to] = copies[from];
        originals[to] = originals[from];
        break;
      case 1:
        std::swap(copies[to], copies[from]);
        std::swap(originals[to], originals[from]);
        break;
      case 2:
        copies.erase(copies.begin() + to);
        originals.erase(originals.begin() + to);
        break;
      default:
        // As with a C struct, what's moved from is left as it was.
        CHECK(describe(T(std::move(copies[from]))) == originals[from]);
    }
  }

  void check_all() const {
    for (std::size_t at = 0; at < copies.size(); ++at) CHECK(describe(copies[at]) == originals[at]);
  }
};

int items_from_events[3];

void play(unsigned seed) {
  std::mt19937 random(seed);
  Queue<Event> events;
  Queue<Item> items;
  std::vector<std::function<bool()>> callbacks;

  // This copies an item as whatever type it has in its event.
  auto call_back_with = [&](auto item, int kind) {
    callbacks.push_back([item, original = describe(item)] { return describe(item) == original; });
    ++items_from_events[kind];
  };

  for (int homes = 0; homes < 3; ++homes) {
    FirstFlat flat;
    for (int frames = 0; frames < 20; ++frames) {
      std::string name(random() % 3 * random() % 40, char('a' + random() % 26));
      flat.home.add_mess({name, flat.washing_up}, random() % 9);
      flat.home.set_needs(random() % 3, {std::uint16_t(random() % 1001), 0, 0});

      for (const auto &event : flat.home.advance(random() % hour)) {
        if (random() % 3 == 0) events.keep(event);
        if (event.action.kind == housemates_Action_pick_up) call_back_with(event.action.pick_up, 0);
        if (event.action.kind == housemates_Action_use_up) call_back_with(event.action.use_up, 1);
        if (event.action.kind == housemates_Action_put_down) {
          call_back_with(event.action.put_down, 2);
          items.keep(event.action.put_down);
        }
      }
      for (const auto &item : flat.home.items()) items.keep(item);

      events.shuffle(random);
      items.shuffle(random);
    }
  }

  items.check_all();
  events.check_all();
  events = {};
  for (const auto &is_unchanged : callbacks) CHECK(is_unchanged());
}

}  // namespace

int main() {
  static const housemates_Allocator counting{allocate, allocate, resize, release};
  housemates_use_allocator(&counting);

  auto at_first = blocks_in_use;
  for (unsigned seed = 0; seed < 20; ++seed) {
    play(seed);
    CHECK(blocks_in_use == at_first);
  }
  for (int count : items_from_events) CHECK(count >= 100);
  std::puts("passed");
}
