"""Measures recorded sound. Pitches are in cents, as on the page, so 440 Hz is 6900."""
import cmath
import functools
import math


class Recording:
    def __init__(self, rate, channels):
        self.rate, self.channels = rate, channels

    def at(self, seconds, samples=16384):
        """The part that begins at `seconds`. By default it lasts about a third of a second."""
        start = round(seconds * self.rate)
        assert start + samples <= len(self.channels[0]), "that's past the end of the recording"
        return Recording(self.rate, [channel[start:start + samples] for channel in self.channels])

    def peak(self):
        return max(max(map(abs, channel)) for channel in self.channels)

    def loudness(self):
        """The root mean square, over both channels."""
        squares = [sample * sample for channel in self.channels for sample in channel]
        return math.sqrt(sum(squares) / len(squares))

    def pitch(self):
        """The strongest pitch, which is placed between the spectrum's bins by a parabola."""
        assert self.peak() > 0, "there's only silence"
        top = max(range(1, len(self.powers) - 1), key=self.powers.__getitem__)
        below, at, above = map(math.log, self.powers[top - 1:top + 2])
        return self.cents_of(top + (below - above) / (below - 2 * at + above) / 2)

    def share_between(self, low, high):
        """How much of the sound's power lies between two pitches, from 0 to 1."""
        assert self.peak() > 0, "there's only silence"
        inside = (i for i in range(1, len(self.powers)) if low <= self.cents_of(i) <= high)
        return sum(self.powers[i] for i in inside) / sum(self.powers)

    def share_near(self, cents):
        return self.share_between(cents - 50, cents + 50)

    def cents_of(self, position):
        return 6900 + 1200 * math.log2(position * self.rate / len(self.channels[0]) / 440)

    @functools.cached_property
    def powers(self):
        size = len(self.channels[0])
        window = [math.sin(math.pi * i / size) ** 2 for i in range(size)]
        spectra = [fourier([a * b for a, b in zip(channel, window)]) for channel in self.channels]
        return [sum(abs(spectrum[i]) ** 2 for spectrum in spectra) for i in range(size // 2)]


def fourier(samples):
    """The fast Fourier transform, of a number of samples that's a power of two."""
    size = len(samples)
    if size == 1:
        return samples
    even, odd = fourier(samples[0::2]), fourier(samples[1::2])
    odd = [value * cmath.exp(-2j * math.pi * i / size) for i, value in enumerate(odd)]
    return [a + b for a, b in zip(even, odd)] + [a - b for a, b in zip(even, odd)]
