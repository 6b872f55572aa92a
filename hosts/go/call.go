package toprank

import (
	"cmp"
	"context"
	"errors"
	"fmt"
	"runtime/debug"
	"time"
)

// persist tries a call until it's answered, its tries run out or ctx ends. It returns the last try's
// result.
func persist[T any](ctx context.Context, tries uint32, timeout time.Duration, call func(context.Context) (T, error)) (T, error) {
	for made := uint32(1); ; made++ {
		value, err := within(ctx, timeout, call)
		if err == nil || made >= tries || ended(ctx) != nil {
			return value, err
		}
	}
}

// within waits for one try until ctx ends or the timeout passes.
//
// The call has a goroutine of its own, so that one that ignores its context can't hold up the page.
// Nothing else could recover a panic there, so that becomes the call's error.
func within[T any](ctx context.Context, timeout time.Duration, call func(context.Context) (T, error)) (T, error) {
	ctx, cancel := context.WithTimeout(ctx, timeout)
	defer cancel()

	type outcome struct {
		value T
		err   error
	}
	done := make(chan outcome, 1)
	go func() {
		result := outcome{err: errors.New("the call's goroutine exited")}
		defer func() {
			if reason := recover(); reason != nil {
				result.err = fmt.Errorf("panic: %v\n%s", reason, debug.Stack())
			}
			// The page may not have stopped waiting yet, even though this is too late.
			if err := ended(ctx); err != nil {
				result = outcome{err: err}
			}
			done <- result
		}()
		result.value, result.err = call(ctx)
	}()

	select {
	case result := <-done:
		return result.value, result.err
	case <-ctx.Done():
		var nothing T
		return nothing, ctx.Err()
	}
}

// ended is like ctx.Err, but doesn't wait for ctx's timer to notice that its deadline has passed.
func ended(ctx context.Context) error {
	if deadline, ok := ctx.Deadline(); ok && time.Until(deadline) <= 0 {
		return cmp.Or(ctx.Err(), context.DeadlineExceeded)
	}
	return ctx.Err()
}
